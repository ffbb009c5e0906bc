// What only proofs need of a game. Most of it says which parts are kept from a viewer, for the
// proofs in secrecy.stet.
part of game

// Whether two games differ only in what the viewer mustn't learn.
pub spec fn Game.is_alike(self, other: Game, viewer: Name) -> Bool {
  @players == other.players
    and @still_in == other.still_in
    and @animals == other.animals
    and @round_number == other.round_number
    and @seatless_rounds == other.seatless_rounds
    and @starters == other.starters
    and identical(@votes, other.votes)
    and match @round {
      some(playing) => other.round is some(twin) and playing.is_alike(twin, viewer)
      none => other.round is none
    }
}

// Whether two games have just begun rounds that are dealt alike.
pub spec fn Game.is_dealt_like(self, other: Game, viewer: Name) -> Bool {
  @players == other.players
    and @still_in == other.still_in
    and @round_number == other.round_number
    and @seatless_rounds == other.seatless_rounds
    and @starters == other.starters
    and identical(@votes, other.votes)
    and @round is some(playing)
    and other.round is some(twin)
    and playing.is_dealt_like(twin, viewer)
}

// What `start_round` will show everyone. It repeats that code's steps in order to check them, so
// `start_round` mustn't call it.
pub fn Game.preview(self, open: Rng) -> (Changeover, List<Animal>, Layout) {
  var rng = open, animals = copy @animals
  tune = @elect_tune(edit rng)
  removed = take_away(edit animals, @still_in.size - 1, edit rng)
  (
    Changeover { removed, votes: @votes_for(tune) },
    animals,
    round.layout_from(rng, tune, @still_in),
  )
}

// Each rider has an animal of their own, so there are no more riders than animals.
proof fn riders_fit(riders: [PlayerName], ending: Ending, animals: [Animal]) {
  spec seats = ending.scramble.seats

  require riders.all_distinct(name => name) and ending.names.all_distinct(name => name)
  require seats.size == ending.names.size and none_shared(seats)
  require every seat in seats {
    if seat is some(animal) { animals.has(animal) }
  }

  require every rider in riders {
    any place, name in ending.names { name == rider and seats[place] is not none }
  }

  claim riders.size <= animals.size

  pigeonhole(
    riders,
    rider => seats.get(ending.names.find(rider) else 0) else none,
    animals.map(animal => some(animal)),
  )
}
