// One round, from the deal until the music stops. The hands and the stopping beat are private to
// this module. Until the end, it gives out a hand only by its player's name.
import random { Rng }
import ./carousel { Animal, Beat, Carousel, Mark, Pace, Tune, reach, track_size }
import ./clue { Clue }
import ./command { Name }
import ./computer
import ./dice { Dice }
import ./player { PlayerName, is_computer }
import ./scramble { Claimant, Scramble, none_shared }

part round_proofs

// What only one player may know. `choices` is empty until they've made a list.
pub data Hand { clue: Clue, choices: List<Animal> = [], pace: Pace = :steady }

pub type Walker { pub readonly name: PlayerName, pub readonly start: Mark, hand: Hand }

pub fn Walker.has_chosen(self) -> Bool { not @hand.choices.is_empty() }

pub type Round {
  pub readonly carousel: Carousel,
  pub readonly animals: List<Animal>,
  pub readonly walkers: List<Walker>,  // A tie in distance goes to the earlier of these.
  stop: Beat,
}
  // Nobody walks twice, and so nobody can get a second seat that way.
  claim @walkers.all_distinct(walker => walker.name)

  // Every clue is true, and the music stops on a beat that the tune allows.
  claim every walker in @walkers { walker.hand.clue.allows(@stop) }
  claim @carousel.tune.first_beat <= @stop <= @carousel.tune.last_beat()

  // The stopping beat and the carousel stay as they were dealt.
  claim every method { @stop == old @stop and @carousel == old @carousel }

  // Nobody can list an animal that has been taken away.
  claim every walker in @walkers {
    every animal in walker.hand.choices { @animals.has(animal) }
  }

// Picks the stopping beat, lays out the round and gives each player a clue. Computers choose at
// once.
pub fn deal(edit dice: Dice, tune: Tune, players: [PlayerName], animals: [Animal]) -> Round {
  proved require players.all_distinct(name => name)
  claim result.walkers.size == players.size and result.animals == animals
  claim is_permutation(result.walkers.map(walker => walker.name), players)

  // All that's public comes from the open dice, and no person has a list or a pace yet.
  claim result.layout() == layout_from(old dice.open, tune, players) and result.is_fresh()

  // A computer's list and pace come from the picture and its own clue alone.
  claim every place, walker in result.walkers {
    if computer.choose(result.picture(), place, walker.hand.clue) returns hand {
      if is_computer(walker.name) { walker.hand == hand }
    }
  }

  stop: Beat = dice.secret.between(tune.first_beat, tune.last_beat())
  Layout { carousel, spots } = lay_out(edit dice.open, tune, players)
  picture = Picture { carousel, animals, spots, max_choices: max_choices_among(animals) }
  var walkers = List<Walker>()
  for place, spot in spots {
    invariant walkers.map(walker => walker.name) == spots[..place].map(each => each.name)

    invariant every at, walker in walkers {
      if computer.choose(picture, at, walker.hand.clue) returns hand {
        if is_computer(walker.name) { walker.hand == hand }
      }
    }

    invariant every walker in walkers {
      walker.hand.clue.allows(stop)
        and (every animal in walker.hand.choices { animals.has(animal) })
        and if is_computer(walker.name) {
          walker.hand.choices.size == picture.max_choices
        } else {
          walker.hand.choices.is_empty() and walker.hand.pace == :steady
        }
    }

    hand = first_hand(picture, place, clue.draw(edit dice.secret, tune, stop))
    walkers.push(Walker { name: spot.name, start: spot.start, hand })
  }

  Round { carousel, animals, walkers, stop }
}

// The hand that the player in this place starts with.
fn first_hand(picture: Picture, place: Size, own_clue: Clue) -> Hand {
  if is_computer(picture.spots[place].name) {
    computer.choose(picture, place, own_clue)
  } else {
    Hand { clue: own_clue }
  }
}

pub data Layout { carousel: Carousel, spots: List<Spot> }

// Turns the rings, and spaces the players evenly round the path in a random order.
fn lay_out(edit rng: Rng, tune: Tune, players: [PlayerName]) -> Layout {
  claim result.carousel.tune == tune
    and is_permutation(result.spots.map(spot => spot.name), players)

  var turns: [Mark; 3] = [0; 3]
  for edit turn in turns { turn = rng.below(track_size) }

  var order = copy players
  rng.shuffle(edit order)
  spots = List.filled_by(order.size, place => Spot {
    name: order[place],
    start: place * track_size / order.size,
  })

  prove spots.map(spot => spot.name) == order
  Layout { carousel: Carousel { tune, turns }, spots }
}

pub fn Round.max_choices(self) -> Size { max_choices_among(@animals) }

// A list that could name every animal would make the clues useless (see NOTES.md).
fn max_choices_among(animals: [Animal]) -> Size {
  if animals.size > 4 { 3 } else { min(animals.size, 2) }
}

// What everyone may see of a round. `spots` is in the order of the walkers.
pub data Picture { carousel: Carousel, animals: List<Animal>, spots: List<Spot>, max_choices: Size }
pub data Spot { name: PlayerName, start: Mark }

pub fn Round.picture(self) -> Picture {
  spots = @walkers.map(walker => Spot { name: walker.name, start: walker.start })
  Picture { carousel: @carousel, animals: @animals, spots, max_choices: @max_choices() }
}

// One cell of a player's chart, with their steps to the animal.
pub type Cell = too_far | in_reach(Size) | nearest(Size)

// The others' paces are secret, so this supposes that they're steady.
pub fn Picture.cell(self, place: Size, pace: Pace, animal: Animal, beat: Beat) -> Cell {
  var distances = @spots.map(spot => @carousel.distance(spot.start, :steady, animal, beat))
  steps = @carousel.distance(@spots[place].start, pace, animal, beat)
  if steps > reach { return :too_far }
  distances[place] = steps
  if distances.find_min_by(distance => distance) == place {
    :nearest(steps)
  } else {
    :in_reach(steps)
  }
}

pub fn Round.place_of(self, name: PlayerName) -> Size? {
  @walkers.find_where(walker => walker.name == name)
}

pub fn Round.hand_of(self, name: PlayerName) -> Hand? { @walkers[try @place_of(name)].hand }

pub fn Round.has_chosen(self, name: PlayerName) -> Bool {
  @walkers.any(walker => walker.name == name and walker.has_chosen())
}

pub type ListRefusal = not_walking | too_many(limit: Size) | not_here(Animal) | repeated(Animal)

// Whether this is a good list, from someone who is in the round.
pub spec fn Round.accepts(self, name: Name, choices: [Animal]) -> Bool {
  @place_of(name) is not none
    and choices.size <= @max_choices()
    and every rank, animal in choices { @animals.has(animal) and not choices[..rank].has(animal) }
}

// Replaces a player's list and pace.
pub fn Round.choose(edit self, name: Name, choices: [Animal], pace: Pace) fails ListRefusal {
  claim succeeds == (old self).accepts(name, choices)
  claim if fails { identical(self, old self) }
  claim if succeeds {
    @hand_of(name) is some(hand) and hand.choices == choices and hand.pace == pace
  }

  claim every other: PlayerName {
    if other != name { @hand_of(other) == (old self).hand_of(other) }
  }

  // Everyone keeps their number, their mark and their clue.
  claim @walkers.size == (old @walkers).size and every place, earlier in old @walkers {
    @walkers[place].name == earlier.name
      and @walkers[place].start == earlier.start
      and @walkers[place].hand.clue == earlier.hand.clue
  }

  place = @place_of(name) else fail ListRefusal.not_walking
  if flaw_in(choices, @animals, @max_choices()) is some(refusal) { fail refusal }
  @walkers[place].hand.choices = choices
  @walkers[place].hand.pace = pace
}

// This isn't given the round, so a refusal can't depend on a secret.
fn flaw_in(choices: [Animal], animals: [Animal], limit: Size) -> ListRefusal? {
  for rank, animal in choices {
    if not animals.has(animal) { return :not_here(animal) }
    if choices[..rank].has(animal) { return :repeated(animal) }
  }

  if choices.size > limit { :too_many(limit) } else { none }
}

pub fn Round.withdraw(edit self, name: Name) {
  // The others keep their marks, their hands and their order, which settles ties.
  claim @walkers == (old @walkers).filter(walker => walker.name != name)

  @walkers.retain(walker => walker.name != name)
}

// All that comes out when the music stops. Its lists are in the order of the round's walkers.
pub data Ending {
  beat: Beat,
  names: List<PlayerName>,
  paces: List<Pace>,
  claimants: List<Claimant>,
  scramble: Scramble,
}

spec fn Round.steps_to(self, walker: Walker, animal: Animal) -> Int {
  @carousel.distance(walker.start, walker.hand.pace, animal, @stop)
}

pub fn Round.stop_music(self) -> Ending {
  claim result.beat == @stop and result.names == @walkers.map(walker => walker.name)
  claim result.scramble.seats.size == @walkers.size and none_shared(result.scramble.seats)
  claim result.scramble.attempts.is_empty() == every walker in @walkers { not walker.has_chosen() }

  // A rider's animal is on the carousel, on their list and within their reach.
  claim every place, walker in @walkers {
    if result.scramble.seats[place] is some(animal) {
      @animals.has(animal)
        and walker.hand.choices.has(animal)
        and @steps_to(walker, animal) <= reach
    }
  }

  // A listed animal within reach has a rider who is no farther from it, unless the player got one
  // that they preferred. If it's just as far, that rider's number is no higher.
  claim every place, walker in @walkers {
    every rank, animal in walker.hand.choices {
      @steps_to(walker, animal) > reach
        or (any better in 0..rank { result.scramble.seats[place] == walker.hand.choices[better] })
        or any seat, rider in @walkers {
          result.scramble.seats[seat] == animal
            and @steps_to(rider, animal) <= @steps_to(walker, animal)
            and (@steps_to(rider, animal) < @steps_to(walker, animal) or seat <= place)
        }
    }
  }

  claimants = @walkers.map(walker => @claimant(walker))
  names = @walkers.map(walker => walker.name)
  paces = @walkers.map(walker => walker.hand.pace)
  Ending { beat: @stop, names, paces, claimants, scramble: scramble.scramble(claimants) }
}

fn Round.claimant(self, walker: Walker) -> Claimant {
  claim result.choices == walker.hand.choices
  claim every animal: Animal { result.distance(animal) == @steps_to(walker, animal) }

  var distances: [Size; 9] = [0; 9]
  for animal in Animal.all {
    distances[Int(animal)] = @carousel.distance(walker.start, walker.hand.pace, animal, @stop)
  }

  Claimant { choices: walker.hand.choices, distances }
}

// Whether somebody tried for a seat, but nobody got one.
pub fn Ending.is_seatless(self) -> Bool {
  claim result
    == (not @scramble.attempts.is_empty()
      and every place in 0..@names.size { @scramble.seats[place] is none })

  @seated().is_empty() and not @scramble.attempts.is_empty()
}

// The names of those who got a seat, or of those who didn't.
pub fn Ending.seated(self) -> List<PlayerName> { @names_where(is_seated: true) }
pub fn Ending.standing(self) -> List<PlayerName> { @names_where(is_seated: false) }

fn Ending.names_where(self, is_seated: Bool) -> List<PlayerName> {
  claim every name: PlayerName {
    result.has(name) == any place in 0..@names.size {
      @names[place] == name and (@scramble.seats[place] is not none) == is_seated
    }
  }

  var names = List<PlayerName>()
  for place, name in @names {
    if (@scramble.seats[place] is not none) == is_seated { names.push(name) }
  }

  names
}
