const names: List<PlayerName> = ["a", "b", "c", "d", "e", "f", "g", "h", "i", "j"]

type PlayerCount = Int where 4 <= it <= 10

fn Game.everyone_tries(edit self, edit rng: Rng) {
  limit = @round?.max_choices() else panic("no round")
  for name in copy @still_in {
    @choose(name, rng.sample(@animals, limit), Pace.all[rng.below(3)]) catch _ { panic("refused") }
  }
}

// A game in its first break, with at least two players in and three out.
fn game_in_break(edit dice: Dice) -> Game {
  loop {
    var game = start(edit dice, names)
    game.everyone_tries(edit dice.open)
    if 2 <= game.stop_music().seated().size <= 7 { return game }
  }
}

test "a game loses an animal each round, and ends with one winner unless it's called off" (
  seed: Int,
  count: PlayerCount,
) {
  var dice = Dice.seeded(seed), seatless = 0
  var game = start(edit dice, names[..count])
  loop {
    walkers = game.round?.walkers.map(walker => walker.name) else []
    expect walkers.sorted() == game.still_in and game.animals.size == walkers.size - 1
    expect game.round?.animals == game.animals

    game.everyone_tries(edit dice.open)
    ending = game.stop_music()
    seated = ending.seated().sorted()
    seatless = if seated.is_empty() { seatless + 1 } else { 0 }
    expect game.still_in == if 1 <= seatless <= 3 { walkers.sorted() } else { seated }
    if game.is_over() { break }

    before = game.animals
    removed = game.start_round(edit dice).removed
    expect removed.is_empty() == seated.is_empty()
    expect Set.of(game.animals + removed) == Set.of(before)
  }

  expect game.still_in.size == if seatless == 4 { 0 } else { 1 }
}

test "a game in which nobody lists an animal has no winner" {
  var dice = Dice.seeded(1)
  var game = start(edit dice, names[..4])
  _ = game.stop_music()
  expect game.is_over() and game.still_in.is_empty()
}

test "those who are out elect the tune, with one vote each" (seed: Int) {
  var dice = Dice.seeded(seed)
  var game = game_in_break(edit dice)
  out = names.filter(name => game.is_out(name))
  expect not game.vote(game.still_in[0], :tango) and not game.vote("stranger", :tango)
  for _ in 0..3 { expect game.vote(out[0], :tango) }
  expect game.vote(out[1], :lullaby) and game.vote(out[1], :galop) and game.vote(out[2], :galop)

  expect game.start_round(edit dice).votes == 2
  expect game.round?.carousel.tune == :galop and game.votes_for(:galop) == 0
  expect game.choose(out[0], [game.animals[0]], :steady) fails :not_walking
}

test "chance settles a tied vote" {
  var elected = Set<Tune>(), dice = Dice.seeded(1)
  for _ in 0..30 {
    var game = game_in_break(edit dice)
    out = names.filter(name => game.is_out(name))
    expect game.vote(out[0], :tango) and game.vote(out[1], :galop)
    elected.add(game.elect_tune(edit dice.open))
  }

  expect elected == Set.of([Tune.tango, Tune.galop])
}

test "someone who leaves takes their place and their vote with them" (seed: Int) {
  var dice = Dice.seeded(seed)
  var game = game_in_break(edit dice)
  voter = names.filter(name => game.is_out(name))[0]
  expect game.vote(voter, :tango)
  game.withdraw(voter)
  expect game.votes_for(:tango) == 0 and not game.vote(voter, :tango)

  _ = game.start_round(edit dice)
  for name in copy game.still_in[1..] { game.withdraw(name) }
  expect game.is_over() and game.round?.walkers.size == 1
}

test "a game goes on while a person is in it, and is over once only computers are" (
  seed: Int,
  count: PlayerCount,
) {
  var dice = Dice.seeded(seed)
  var game = start(edit dice, player.with_computers(["ann", "bob"], count))
  game.withdraw("ann")
  expect not game.is_over()
  game.withdraw("bob")
  expect game.is_over() and game.still_in.size == count - 2
}
