import ./carousel { Carousel, Mark, Tune }
import ./round { Spot }

// The chart of one of four players, who have the bear, the camel and the dragon to try for.
fn chart_of(tune: Tune, turns: [Mark; 3], place: Size, clue: Clue) -> Chart {
  spots = List.filled_by(4, at => Spot { name: "p{at}", start: 6 * at })
  carousel = Carousel { tune, turns }
  picture = Picture { carousel, animals: [:dragon, :camel, :bear], spots, max_choices: 2 }
  Chart { picture, place, clue }
}

fn waltz_chart(turns: [Mark; 3]) -> Chart { chart_of(:waltz, turns, 0, :from_to(8, 10)) }

// An animal's cells at the slow, steady and fast paces.
fn Chart.row(self, animal: Animal) -> Text {
  beats = @clue.open_beats(@picture.carousel.tune)
  blocks = Pace.all.map(
    pace => beats
      .map(beat => match @picture.cell(@place, pace, animal, beat) {
        :too_far => "-"
        :in_reach(steps) => "{steps}"
        :nearest(steps) => "{steps}*"
      })
      .join(" ")
  )
  blocks.join(" | ")
}

fn Chart.totals(self) -> List<Int> { Pace.all.map(pace => @total(pace)) }

fn Chart.plays(self) -> Text {
  hand = choose(@picture, @place, @clue)
  "try {hand.choices.map(animal => animal.name).join(" ")} {hand.pace.name}"
}

test "a computer takes the pace whose list has the highest total" {
  chart = waltz_chart([8, 3, 0])
  expect chart.row(:bear) == "0* 2 4 | - 7 6 | - - -"
  expect chart.row(:camel) == "4 7 - | 6 4* 2* | - - -"
  expect chart.row(:dragon) == "- - - | 2* 5* - | - - 6"
  expect chart.totals() == [6, 9, 1] and chart.plays() == "try camel dragon steady"
}

test "equal scores go in alphabetical order" {
  chart = chart_of(:tango, [6, 20, 23], 3, :from_to(7, 9))
  expect chart.row(:bear) == "2* 4 6 | - - - | - 4 0*"
  expect chart.row(:camel) == "2* 3 6 | - 7 5 | - - -"
  expect chart.row(:dragon) == "- 7 4 | 3* 5 - | - - -"
  expect chart.plays() == "try bear camel slow"
}

test "a tie between paces goes to steady, then slow, then fast" {
  (chart, totals, plays) = each(
    (waltz_chart([0, 0, 18]), [6, 6, 6], "try dragon camel steady"),
    (waltz_chart([1, 0, 19]), [7, 7, 6], "try dragon camel steady"),
    (waltz_chart([0, 0, 23]), [6, 7, 7], "try dragon camel steady"),
    (waltz_chart([0, 0, 11]), [8, 2, 8], "try camel dragon slow"),
  )
  expect chart.totals() == totals and chart.plays() == plays
}

test "a list is as long as the round allows, even if some of it scores nothing" {
  chart = waltz_chart([0, 2, 14])
  expect chart.row(:camel).ends_with("| - - -") and chart.row(:dragon).ends_with("| - - -")
  expect chart.plays() == "try bear camel fast"
}
