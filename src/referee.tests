// Judges a round by SPEC.md and the help text, from nothing but what the players typed and saw. It
// calls none of the server's code.

// `screen` is the round as one player was shown it. `pace` is in steps a beat.
pub data Play { name: Text, screen: Text, choices: List<Text>, pace: Int }

// The animals in a player's chart.
pub fn animals_on(screen: Str) -> List<Text> {
  rows = after(screen, "\n  beat ").lines()
  rows[1..].filter(row => row.contains("|")).map(row => Text(row.words().list()[0]))
}

// Checks the story of the scramble, and returns the names of those who got a seat.
pub fn check_round(plays: [Play], story: Str) -> List<Text> {
  stop = number(after(story, "The music stops on beat ").cut('!').0)
  var riders = Map<Text, Text>()
  for line in story.lines() {
    [name, "rides", "the", animal] = line.trim_suffix(".").words().list() else continue
    expect not riders.has(animal) and not riders.values().has(name)
    riders[animal] = name
  }

  for play in plays {
    clue = after(play.screen, "Your clue: ").lines()[0]
    expect reads_as_true(clue, stop)
    expect riders.all((animal, name) => name != play.name or play.choices.has(animal))

    for animal in play.choices {
      steps = steps_to(play, animal, stop)
      if riders.get(animal) == play.name {
        expect steps <= 7
        break
      }

      if steps > 7 { continue }
      rider = plays.first_where(other => riders.get(animal) == other.name)
      expect rider is some(other) and steps_to(other, animal, stop) <= steps
    }
  }

  riders.values()
}

// Works a distance out from the picture of the carousel.
fn steps_to(play: Play, animal: Str, beat: Int) -> Int {
  legend = after(play.screen, "1 to 3 a beat\n").words().list()
  at = legend.find(play.name) else panic("{play.name} isn't in the legend")
  start = mark_in(after(play.screen, "  path   |"), legend[at - 1]) else panic("not on the path")
  for depth, ring in ["  outer  |", "  middle |", "  inner  |"] {
    row = after(play.screen, ring).lines()[0]
    mark = mark_in(row, animal.first_bytes(1).upper_ascii()) else continue
    label = after(row, "| ").words().list()
    speed = number(label[1]) * if label[0] == "<-" { -1 } else { 1 }
    ahead = (mark + speed * beat - start - play.pace * beat).floor_mod(24)
    return min(ahead, 24 - ahead) + depth
  }

  panic("the {animal} isn't in the picture")
}

fn mark_in(row: Str, symbol: Str) -> Int? {
  for mark in 0..24 {
    if row[2 * mark..2 * mark + 2].trim() == symbol { return mark }
  }

  none
}

fn after(text: Str, marker: Str) -> Str {
  text.cut_text(marker).1 else panic("no {marker} in {text}")
}

fn number(text: Str) -> Int { text.to_int() else panic("{text} isn't a number") }

// Reads a clue as a player would.
pub fn reads_as_true(sentence: Str, stop: Int) -> Bool {
  words = sentence.trim_prefix("The music stops ").trim_suffix(".").words().list()
  numbers = words.filter_map(word => word.to_int())
  match words {
    ["on", "an", "odd", "beat"] => stop % 2 != 0
    ["on", "an", "even", "beat"] => stop % 2 == 0
    ["before", "beat", _] => stop < numbers[0]
    ["after", "beat", _] => stop > numbers[0]
    ["on", "one", "of", "beats", _, "to", _] => numbers[0] <= stop <= numbers[1]
    ["on", "none", "of", "beats", _, "to", _] => not (numbers[0] <= stop <= numbers[1])
    else => panic("can't read the clue: {sentence}")
  }
}
