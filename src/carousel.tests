test "the rings of every tune turn at different speeds" {
  tune = each(Tune.all)
  expect Set.of(Ring.all.map(ring => tune.speed(ring))).size == Ring.all.size
}

expect Set.of(Animal.all.map(animal => animal.name[0])).size == Animal.all.size
expect Set.of(Tune.all.map(tune => tune.name[0])).size == Tune.all.size
expect Tune.waltz.beats() == [5, 6, 7, 8, 9, 10, 11, 12]

// In five beats of the waltz, the player walks to mark 10 and the swan turns past 23 to mark 4.
expect Carousel { tune: :waltz, turns: [0, 0, 11] }.distance(0, :steady, :swan, 5) == 6 + 2

// In four beats of the tango, the player walks to mark 1 and the bear turns back to mark 22.
expect Carousel { tune: :tango, turns: [2, 0, 0] }.distance(17, :steady, :bear, 4) == 3

test "a distance matches walking it a step at a time" (
  carousel: Carousel,
  start: Mark,
  pace: Pace,
  animal: Animal,
  beat: Beat,
) {
  var player: Int = start, seat: Int = (carousel.turns[animal.ring.depth] + animal.pole) % 24
  for _ in 0..beat {
    player = (player + pace.speed) % 24
    seat = (seat + 24 + carousel.tune.speed(animal.ring)) % 24
  }

  var steps = 0
  while (player + steps) % 24 != seat and (seat + steps) % 24 != player { steps += 1 }
  expect carousel.distance(start, pace, animal, beat) == steps + animal.ring.depth
}
