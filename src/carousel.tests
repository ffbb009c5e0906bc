test "the rings of every tune turn at different speeds" {
  tune = each(Tune.all)
  expect Set.of(Ring.all.map(ring => tune.speed(ring))).size == Ring.all.size
}

expect Set.of(Animal.all.map(animal => animal.name[0])).size == Animal.all.size
expect Tune.waltz.beats() == [5, 6, 7, 8, 9, 10, 11, 12]

// In five beats of the waltz, the player walks to mark 10 and the swan turns past 23 to mark 4.
expect distance(0, Mount { animal: :swan, start: 3 }, :waltz, 5) == 6 + 2

// In four beats of the tango, the player walks to mark 1 and the bear turns back to mark 22.
expect distance(17, Mount { animal: :bear, start: 2 }, :tango, 4) == 3

test "a distance matches walking it a step at a time" (
  start: Mark,
  mount: Mount,
  tune: Tune,
  beat: Beat,
) {
  var player: Int = start, animal: Int = mount.start
  for _ in 0..beat {
    player = (player + walking_speed) % 24
    animal = (animal + 24 + tune.speed(mount.animal.ring)) % 24
  }

  var steps = 0
  while (player + steps) % 24 != animal and (animal + steps) % 24 != player { steps += 1 }
  expect distance(start, mount, tune, beat) == steps + mount.animal.ring.depth
}
