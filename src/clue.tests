import ./referee { reads_as_true }

test "every clue's words say what it allows" {
  tune = each(Tune.all)
  for clue in fair_clues(tune) {
    for beat in tune.beats() {
      expect reads_as_true(clue.sentence(), beat) == clue.allows(beat)
    }
  }
}

test "every stop has several true clues, and none gives it away" {
  tune = each(Tune.all)
  var rng = random.new(1)
  for stop in tune.beats() {
    clues = List.filled_by(40, _ => draw(edit rng, tune, stop))
    expect clues.all(clue => reads_as_true(clue.sentence(), stop))
    expect clues.all(clue => clue.open_beats(tune).size is 3 | 4)
    expect Set.of(clues.map(clue => clue.sentence())).size >= 4
  }
}

// If a beat had fewer true clues than another, getting one of them would point to that beat.
test "a clue makes none of its open beats likelier than another" {
  tune = each(Tune.all)
  var rng = random.new(1)
  for stop in tune.beats() {
    var counts = Map<Text, Int>()
    for _ in 0..400 { counts.increment(draw(edit rng, tune, stop).sentence()) }
    expect counts.size == 8 and counts.all((_, count) => 25 <= count <= 75)
  }
}
