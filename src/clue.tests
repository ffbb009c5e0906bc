// Reads a clue as a player would, so that the words are checked and not just `allows`.
fn reads_as_true(sentence: Str, stop: Int) -> Bool {
  words = sentence.trim_prefix("The music stops ").trim_suffix(".").words().list()
  numbers = words.filter_map(word => word.to_int())
  match words {
    ["on", "an", "odd", "beat"] => stop % 2 != 0
    ["on", "an", "even", "beat"] => stop % 2 == 0
    ["before", "beat", _] => stop < numbers[0]
    ["after", "beat", _] => stop > numbers[0]
    ["on", "one", "of", "beats", _, "to", _] => numbers[0] <= stop <= numbers[1]
    ["on", "none", "of", "beats", _, "to", _] => not (numbers[0] <= stop <= numbers[1])
    else => panic("can't read the clue: {sentence}")
  }
}

test "every clue's words say what it allows" {
  tune = each(Tune.all)
  for clue in fair_clues(tune) {
    for beat in tune.beats() {
      expect reads_as_true(clue.sentence(), beat) == clue.allows(beat)
    }
  }
}

test "every stop has several true clues, and none gives it away" {
  tune = each(Tune.all)
  var rng = random.new(1)
  for stop in tune.beats() {
    clues = List.filled_by(40, _ => draw(edit rng, tune, stop))
    expect clues.all(clue => reads_as_true(clue.sentence(), stop))
    expect clues.all(clue => clue.open_beats(tune).size is 3 | 4)
    expect Set.of(clues.map(clue => clue.sentence())).size >= 4
  }
}
