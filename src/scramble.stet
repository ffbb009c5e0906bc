// Who gets which animal when the music stops. Each player tries their choices in order, and an
// animal's rider is displaced by anyone nearer. This is Gale and Shapley's deferred acceptance.
import ./carousel { Animal, reach }

// A player's list, best first, and how far they are from each animal, in the order of `Animal.all`.
pub data Claimant { choices: List<Animal>, distances: [Size; 9] }

pub fn Claimant.distance(self, animal: Animal) -> Size { @distances[Int(animal)] }

// One try for an animal. Players are known by their positions among the claimants.
pub data Attempt { player: Size, animal: Animal, luck: Luck }
pub type Luck = too_far | sits | displaces(Size) | beaten_by(Size)

// `seats` has one entry for each claimant, so nobody can have two animals.
pub data Scramble { seats: List<Animal?>, attempts: List<Attempt> }

pub spec fn none_shared(seats: [Animal?]) -> Bool {
  every a in 0..seats.size {
    every b in 0..seats.size {
      if a != b and seats[a] is not none { seats[a] != seats[b] }
    }
  }
}

// The animal is out of the player's reach, or its rider is the player or has a better right to it.
spec fn has_no_complaint(
  claimants: [Claimant],
  seats: [Animal?],
  player: Int,
  animal: Animal,
) -> Bool {
  if not (0 <= player < claimants.size and seats.size == claimants.size) { return false }
  distance = claimants[player].distance(animal)
  distance > reach or any rider in 0..seats.size {
    seats[rider] == animal and (claimants[rider].distance(animal), rider) <= (distance, player)
  }
}

pub fn scramble(claimants: [Claimant]) -> Scramble {
  claim terminates
  claim result.seats.size == claimants.size
  claim none_shared(result.seats)
  claim result.attempts.is_empty() == every claimant in claimants { claimant.choices.is_empty() }

  // A rider listed their animal, and could reach it.
  claim every player, claimant in claimants {
    if result.seats[player] is some(animal) {
      claimant.choices.has(animal) and claimant.distance(animal) <= reach
    }
  }

  // Nobody is wronged over a listed animal, unless they got one that they preferred.
  claim every player, claimant in claimants {
    every rank, animal in claimant.choices {
      (any better in 0..rank { result.seats[player] == claimant.choices[better] })
        or has_no_complaint(claimants, result.seats, player, animal)
    }
  }

  var seats = List<Animal?>.filled(claimants.size, none)
  var tried = List<Size>.filled(claimants.size, 0)
  var attempts = List<Attempt>()
  while next_to_try(claimants, seats, tried) is some(player) {
    decreases claimants.sum(claimant => claimant.choices.size) - tried.sum()

    // Nobody has used up a choice until somebody has tried.
    invariant if attempts.is_empty() {
      every count in tried { count == 0 }
    } else {
      any claimant in claimants { not claimant.choices.is_empty() }
    }

    // A rider sits on the last animal that they tried.
    invariant every each, claimant in claimants { tried[each] <= claimant.choices.size }
    invariant every each, claimant in claimants {
      if seats[each] is some(animal) {
        tried[each] > 0
          and claimant.choices[tried[each] - 1] == animal
          and claimant.distance(animal) <= reach
      }
    }

    // An animal only ever passes to someone nearer, so a choice that was lost fairly stays so.
    invariant every each, claimant in claimants {
      every rank in 0..tried[each] {
        has_no_complaint(claimants, seats, each, claimant.choices[rank])
      }
    }

    animal = claimants[player].choices[tried[player]]
    tried[player] += 1
    luck = try_for(claimants, edit seats, player, animal)
    attempts.push(Attempt { player, animal, luck })
  }

  Scramble { seats, attempts }
}

// Picks a standing player who has a choice left. The seats come out the same whoever that is, but
// the story reads best if everyone's first choice comes before anyone's second.
fn next_to_try(claimants: [Claimant], seats: [Animal?], tried: [Size]) -> Size? {
  proved require seats.size == claimants.size and tried.size == claimants.size
  claim match result {
    some(player) => player < seats.size
      and seats[player] is none
      and tried[player] < claimants[player].choices.size
    none => every player, claimant in claimants {
      seats[player] is not none or tried[player] >= claimant.choices.size
    }
  }

  var next: Size? = none
  for player, claimant in claimants {
    if seats[player] is not none or tried[player] >= claimant.choices.size { continue }
    if next is some(other) and tried[other] <= tried[player] { continue }
    next = player
  }

  next
}

fn try_for(claimants: [Claimant], edit seats: List<Animal?>, player: Size, animal: Animal) -> Luck {
  distance = claimants[player].distance(animal)
  if distance > reach { return :too_far }
  rider = seats.find(animal) else {
    seats[player] = animal
    return :sits
  }

  // A tie goes to the player who comes first.
  if (claimants[rider].distance(animal), rider) < (distance, player) { return :beaten_by(rider) }
  seats[rider] = none
  seats[player] = animal
  :displaces(rider)
}
