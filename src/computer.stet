// How a computer plays. It isn't given the round, so it can't see the stop or another's hand.
import ./carousel { Animal, Pace }
import ./clue { Clue }
import ./round { Cell, Hand, Picture }

// A tie between paces goes to the earlier of these.
const paces: List<Pace> = [:steady, :slow, :fast]

// Picks the list and the pace of a computer who has this place and this clue.
pub fn choose(picture: Picture, place: Size, clue: Clue) -> Hand {
  claim result.clue == clue

  // The list is as long as the round allows, and has only animals that are on the carousel.
  claim result.choices.size == min(picture.max_choices, picture.animals.size)
  claim every animal in result.choices { picture.animals.has(animal) }

  chart = Chart { picture, place, clue }
  pace = paces.max_by(pace => chart.total(pace)) else panic("there are no paces")
  Hand { clue, choices: chart.list_for(pace), pace }
}

// All that a computer goes by, which is what a person in its place would be shown.
data Chart { picture: Picture, place: Size, clue: Clue }

table points(cell: Cell) -> Size {
  :nearest(_)  => 2
  :in_reach(_) => 1
  :too_far     => 0
}

fn Chart.score(self, pace: Pace, animal: Animal) -> Int {
  beats = @clue.open_beats(@picture.carousel.tune)
  beats.sum(beat => points(@picture.cell(@place, pace, animal, beat)))
}

fn Chart.list_for(self, pace: Pace) -> List<Animal> {
  ranking = @picture.animals.sorted_by(animal => (-@score(pace, animal), animal.name))
  copy ranking.first_items(@picture.max_choices)
}

fn Chart.total(self, pace: Pace) -> Int { @list_for(pace).sum(animal => @score(pace, animal)) }
