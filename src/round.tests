import random
import ./referee
import ./screen

const four: List<PlayerName> = ["ann", "bob", "cy", "dee"]

fn dealt(seed: Int) -> Round {
  var dice = Dice.seeded(seed)
  deal(edit dice, :waltz, four, [:bear, :camel, :dragon])
}

test "a deal spaces everyone evenly, with no lists yet" (seed: Int) {
  round = dealt(seed)
  expect round.walkers.map(walker => walker.name).sorted() == four
  expect round.walkers.map(walker => walker.start) == [0, 6, 12, 18]
  expect not round.walkers.any(walker => walker.has_chosen())
}

test "any beat may be the stop, and anyone may be first in line" {
  rounds = List.filled_by(200, seed => dealt(seed))
  expect Set.of(rounds.map(round => round.stop)) == Set.of(Tune.waltz.beats())
  expect Set.of(rounds.map(round => round.walkers[0].name)) == Set.of(four)
}

test "whatever the picture shows, the music may stop on any beat" {
  var stops = Map<Text, Set<Beat>>()
  for seed in 0..2500 {
    round = dealt(seed)
    var sights = List<Text>()
    for ring, turn in round.carousel.turns { sights.push("ring {ring} at {turn}") }
    for walker in round.walkers { sights.push("{walker.name} at {walker.start}") }
    for sight in sights { stops.get_or_insert(sight, Set()).add(round.stop) }
  }

  expect stops.size == 3 * 24 + 4 * 4
  for _, beats in stops { expect beats == Set.of(Tune.waltz.beats()) }
}

test "the clues owe nothing to the dice that draw the picture" (secret: Int, one: Int, other: Int) {
  clues = [one, other].map(open => {
    var dice = Dice { open: random.new(open), secret: random.new(secret) }
    deal(edit dice, :waltz, four, [:bear]).walkers.map(walker => walker.hand.clue)
  })

  expect clues[0] == clues[1]
}

// Eight clues are true of each beat, so two that are drawn separately match one time in eight.
test "two players get the same clue no more and no less often than by chance" {
  rounds = List.filled_by(800, seed => dealt(seed))
  for one in 0..4 {
    for other in 0..one {
      matches =
        rounds.count(round => round.walkers[one].hand.clue == round.walkers[other].hand.clue)
      expect 70 <= matches <= 130
    }
  }
}

test "a list may be replaced, but not by a bad one" {
  var round = dealt(1)
  round.choose("ann", [:bear], :steady)
  round.choose("ann", [:dragon, :camel], :steady)
  expect round.choose("ann", [:bear, :camel, :dragon], :steady) fails :too_many(2)
  expect round.choose("ann", [:swan], :steady) fails :not_here(:swan)
  expect round.choose("ann", [:bear, :bear], :steady) fails :repeated(:bear)
  expect round.choose("eve", [:bear], :steady) fails :not_walking
  expect round.hand_of("ann")?.choices == [:dragon, :camel]
}

test "the seats go by where everyone is on the stopping beat" {
  var round = Round {
    carousel: Carousel { tune: :waltz, turns: [0, 0, 0] },
    animals: [:bear, :camel, :dragon],
    walkers: List.filled_by(4, i => Walker {
      name: four[i],
      start: 6 * i,
      hand: Hand { clue: :odd },
    }),
    stop: 5,
  }

  // The players are then at marks 10, 16, 22 and 4, the bear is at 15 and the camel is at 20.
  round.choose("ann", [:bear, :camel], :steady)
  round.choose("bob", [:camel, :bear], :steady)
  round.choose("cy", [:camel], :steady)
  ending = round.stop_music()
  expect ending.scramble.seats == [none, :bear, :camel, none]
  expect ending.seated() == ["bob", "cy"] and ending.standing() == ["ann", "dee"]

  round.withdraw("cy")
  expect round.stop_music().scramble.seats == [:bear, :camel, none]

  // Walking fast takes ann to mark 15, and walking slowly takes dee to mark 23.
  round.choose("ann", [:camel, :bear], :fast)
  round.choose("dee", [:camel], :slow)
  expect round.stop_music().scramble.seats == [:bear, none, :camel]
}

test "a player's screen shows nothing of the stop or of the others' hands" (seed: Int, pace: Pace) {
  round = dealt(seed)
  own = round.walkers[0]
  for stop in own.hand.clue.open_beats(:waltz) {
    var walkers = round.walkers
    for edit walker in walkers[1..] {
      walker.hand = Hand { clue: :from_to(stop, stop), choices: [:camel], pace }
    }

    other = Round { ..round, walkers, stop }
    expect screen.board(other.picture()) == screen.board(round.picture())
    expect screen.chart(other, own.name) == screen.chart(round, own.name)
  }
}

type AnimalCount = Int where 1 <= it <= 9

// Ann and some computers, with any of the animals.
fn dealt_with_computers(take dice: Dice, tune: Tune, count: AnimalCount) -> Round {
  animals = dice.open.sample(Animal.all, count)
  deal(edit dice, tune, player.with_computers(["ann"], count + 1), animals)
}

test "each computer has chosen at the deal, just as the referee would from its clue" (
  seed: Int,
  tune: Tune,
  count: AnimalCount,
) {
  round = dealt_with_computers(Dice.seeded(seed), tune, count)
  expect not round.has_chosen("ann")
  for walker in round.walkers.filter(walker => walker.name != "ann") {
    seen = "{screen.board(round.picture())}\nYour clue: {walker.hand.clue.sentence()}"
    play = referee.computer_play(seen, walker.name)
    expect walker.hand.choices.map(animal => Text(animal.name)) == play.choices
    expect walker.hand.pace.speed == play.pace
  }
}

test "a computer with one picture and one clue plays the same, whenever the music is to stop" {
  var hands = Map<(Text, Text), Hand>(), stops = Set<Beat>()
  for secret in 0..200 {
    dice = Dice { open: random.new(1), secret: random.new(secret) }
    round = dealt_with_computers(dice, :galop, 5)
    stops.add(round.stop)
    for walker in round.walkers {
      key = (Text(walker.name), walker.hand.clue.sentence())
      expect hands.get_or_insert(key, walker.hand) == walker.hand
    }
  }

  expect stops.size == 8 and hands.size < 200
}
