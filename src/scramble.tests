// Takes a list of animals, each with its distance.
fn claimant(list: [(Animal, Size)]) -> Claimant {
  var made = Claimant { choices: [], distances: [0; 9] }
  for (animal, distance) in list {
    made.choices.push(animal)
    made.distances[Int(animal)] = distance
  }

  made
}

expect scramble([]).seats == []
expect scramble([claimant([])]).seats == [none]
expect scramble([claimant([(:lion, 7)]), claimant([(:swan, 8)])]).seats == [:lion, none]
expect scramble([claimant([(:lion, 3)]), claimant([(:lion, 3)])]).seats == [:lion, none]
expect scramble([claimant([(:bear, 4)]), claimant([(:bear, 4), (:bear, 4)])]).seats == [:bear, none]

test "a displaced rider falls back on a later choice, and displaces another" {
  outcome = scramble([
    claimant([(:lion, 5), (:swan, 2)]),
    claimant([(:swan, 3), (:bear, 9)]),
    claimant([(:lion, 1), (:bear, 0)]),
  ])
  expect outcome.seats == [:swan, none, :lion]
  expect outcome.attempts == [
    Attempt { player: 0, animal: :lion, luck: :sits },
    Attempt { player: 1, animal: :swan, luck: :sits },
    Attempt { player: 2, animal: :lion, luck: :displaces(0) },
    Attempt { player: 0, animal: :swan, luck: :displaces(1) },
    Attempt { player: 1, animal: :bear, luck: :too_far },
  ]
}

// The spec's words, in which everyone moves at once: each player goes for their best remaining
// choice, the nearest claimant takes each animal, and the others cross it off.
fn plain_seats(claimants: [Claimant]) -> List<Animal?> {
  var lists = claimants.map(each => each.choices.filter(animal => each.distances[Int(animal)] <= 7))
  loop {
    before = lists
    aims: List<Animal?> = lists.map(list => list.first())
    for animal in Animal.all {
      var rivals =
        List.filled_by(aims.size, player => player).filter(player => aims[player] == animal)
      rivals.sort_by(player => claimants[player].distances[Int(animal)])
      for place, player in rivals {
        if place > 0 { _ = lists[player].remove(0) }
      }
    }

    if lists == before { return aims }
  }
}

// With few animals and short distances, most lists clash and ties are common.
type FewAnimals = Int where 0 <= it < 4
type NearDistance = Int where 4 <= it <= 8

test "seats match the plain version" (lists: List<List<(FewAnimals, NearDistance)>>) {
  claimants =
    lists.map(list => claimant(list.map(((at, distance)) => (Animal.all[at], Size(distance)))))
  expect scramble(claimants).seats == plain_seats(claimants)
}
