// A whole game: rounds with a break after each, until it's won or called off.
import random { Rng }
import ./carousel { Animal, Pace, Tune }
import ./command { Name }
import ./dice { Dice }
import ./player { PlayerName, is_computer }
import ./round { Ending, Layout, ListRefusal, Round }
import ./scramble { none_shared }

part game_proofs

pub const min_players = 4
pub const max_players = 10
pub const max_seatless_rounds = 4  // This many in a row call a game off.

pub type GameSize = Int where min_players <= it <= max_players

pub type Game {
  pub readonly players: List<PlayerName>,   // all who started, unless they've disconnected
  pub readonly still_in: List<PlayerName>,  // those of them who aren't out
  pub readonly animals: List<Animal>,
  pub readonly round_number: Int = 1,
  pub readonly round: Round?,              // none during a break
  pub readonly seatless_rounds: Size = 0,  // how many in a row have just been played
  votes: Map<Name, Tune> = Map(),
  starters: ProofOnly<Size>,  // how many players it began with
}
  claim @still_in.size <= @animals.size + 1
  claim @still_in.all_distinct(name => name) and @animals.all_distinct(animal => animal)

  // A round has the game's animals, and only the start of one changes them.
  claim if @round is some(playing) { playing.animals == @animals }
  claim every method except [start_round] { @animals == old @animals }

  // Nobody who is out takes part in a round, and nobody else has a vote.
  claim if @round is some(playing) {
    every walker in playing.walkers { @still_in.has(walker.name) }
  }
  claim every voter, _ in @votes { @players.has(voter) and not @still_in.has(voter) }

  // A vote stands until the next round starts, unless the voter changes it or leaves.
  claim every method except [start_round, vote, withdraw] { identical(@votes, old @votes) }

  // Nobody ever gets back in.
  claim every method {
    every name in @still_in { (old @still_in).has(name) }
  }

  // Whatever its players do, a game of N players is over within 4 × (N − 1) rounds.
  claim @round_number <= 4 * (@starters - 1)
  claim every method { @starters == old @starters }

  // Every round is counted, since only `start_round` can begin another.
  claim every method except [start_round] {
    @round_number == old @round_number and (@round is none or (old @round) is not none)
  }

  // Only stopping the music changes the count of seatless rounds, and a game ends at the fourth.
  claim every method except [stop_music] { @seatless_rounds == old @seatless_rounds }
  claim @seatless_rounds < 4 or @still_in.is_empty()

  // This is why the rounds run out: each player who has gone accounts for four of them at most.
  claim match @round {
    some(_) => @round_number <= 4 * (@starters - (@animals.size + 1)) + @seatless_rounds + 1
    none => @round_number <= 4 * (@starters - @still_in.size) + @seatless_rounds
  }

pub fn start(edit dice: Dice, players: [PlayerName]) -> Game {
  proved require 4 <= players.size <= 10  // These limits are the spec's.
  proved require players.all_distinct(name => name)
  claim result.still_in == players and result.is_dealt_one_animal_short()
  claim result.players == players and result.round_number == 1 and result.votes.is_empty()
  claim result.starters == players.size and result.seatless_rounds == 0

  // All that's public comes from the open dice.
  claim result.animals == Animal.all.first_items(players.size - 1)
  claim result.round is some(playing)
    and playing.is_fresh()
    and playing.layout() == round.layout_from(old dice.open, :waltz, players)

  animals = Animal.all.first_items(players.size - 1)
  first_round = round.deal(edit dice, :waltz, players, animals)
  Game {
    players,
    still_in: players,
    animals,
    round: first_round,
    starters: proof_only(players.size),
  }
}

pub spec fn Game.is_dealt_one_animal_short(self) -> Bool {
  @round is some(playing)
    and playing.walkers.size == @still_in.size
    and (every name in @still_in { playing.walkers.map(walker => walker.name).has(name) })
    and playing.animals.size == @still_in.size - 1
}

pub fn Game.is_out(self, name: PlayerName) -> Bool {
  @players.has(name) and not @still_in.has(name)
}

// Whoever is still in at that point has won. That's one player, or else only computers.
pub fn Game.is_over(self) -> Bool {
  claim result == not (@still_in.size >= 2 and any name in @still_in { not is_computer(name) })

  @still_in.size <= 1 or @still_in.all(is_computer)
}

pub fn Game.choose(edit self, name: Name, choices: [Animal], pace: Pace) fails ListRefusal {
  edit playing = @round else fail ListRefusal.not_walking
  playing.choose(name, choices, pace)
}

// Puts out everyone who is left standing. If that's everyone, they get another go, unless none of
// them even tried or the game is called off.
pub fn Game.stop_music(edit self) -> Ending {
  require @round is not none
  claim (old @round) is some(played) and result == played.stop_music()
  claim @seatless_rounds == if result.is_seatless() { old @seatless_rounds + 1 } else { 0 }
  claim every name: PlayerName {
    @still_in.has(name)
      == ((old @still_in).has(name)
        and ((result.is_seatless() and @seatless_rounds < 4) or result.seated().has(name)))
  }

  // Nobody who got a seat is put out, or has the game called off.
  claim every place, name in result.names {
    if result.scramble.seats[place] is not none { @still_in.has(name) and @seatless_rounds == 0 }
  }

  // Someone left standing stays in exactly when nobody got a seat, though somebody had a list,
  // and it's no more than the third such round in a row.
  claim (old @round) is some(played) and every place, walker in played.walkers {
    if result.scramble.seats[place] is none {
      @still_in.has(walker.name)
        == ((every seat in result.scramble.seats { seat is none })
          and old @seatless_rounds < 3
          and any other in played.walkers { other.has_chosen() })
    }
  }

  playing = @round.take() else panic("the music isn't playing")
  ending = playing.stop_music()
  seated = ending.seated()
  @seatless_rounds = if ending.is_seatless() { @seatless_rounds + 1 } else { 0 }
  is_replayed = ending.is_seatless() and @seatless_rounds < max_seatless_rounds
  if not is_replayed { @still_in.retain(name => seated.has(name)) }
  proof if not is_replayed { riders_fit(@still_in, ending, @animals) }
  ending
}

spec fn Game.keeps_other_votes(self, earlier: Game, name: Name) -> Bool {
  every other: Name {
    if other != name { @votes.get(other) == earlier.votes.get(other) }
  }
}

// Returns false if the voter isn't out. A later vote replaces an earlier one.
pub fn Game.vote(edit self, name: Name, tune: Tune) -> Bool {
  claim result == @is_out(name)
  claim if result { @votes.get(name) == tune }
  claim @keeps_other_votes(old self, name)

  if not @is_out(name) { return false }
  @votes[name] = tune
  true
}

pub fn Game.votes_for(self, tune: Tune) -> Size { @votes.count((_, vote) => vote == tune) }

// Chance settles a tie, including the one in which nobody voted.
fn Game.elect_tune(self, edit rng: Rng) -> Tune {
  claim every other: Tune { @votes_for(other) <= @votes_for(result) }

  favorites = Tune.all.filter(tune => Tune.all.all(other => @votes_for(other) <= @votes_for(tune)))
  favorites[rng.below(favorites.size)]
}

// What changed between two rounds. `votes` is how many the new tune got.
pub data Changeover { removed: List<Animal>, votes: Size }

pub fn Game.start_round(edit self, edit dice: Dice) -> Changeover {
  proved require @round is none and not @is_over()
  claim @still_in == old @still_in and @is_dealt_one_animal_short()
  claim @round is some(playing) and every other: Tune {
    (old self).votes_for(other) <= (old self).votes_for(playing.carousel.tune)
  }

  claim @round is some(playing) and result.votes == (old self).votes_for(playing.carousel.tune)
  claim @players == old @players and @round_number == old @round_number + 1 and @votes.is_empty()

  // The animals are the last round's, less those that are reported as removed.
  claim is_permutation(@animals + result.removed, old @animals)
  claim every animal: Animal {
    result.removed.has(animal) == ((old @animals).has(animal) and not @animals.has(animal))
  }

  // All that's public comes from the open dice.
  claim @round is some(playing)
    and playing.is_fresh()
    and (result, @animals, playing.layout()) == (old self).preview(old dice.open)

  tune = @elect_tune(edit dice.open)
  votes = @votes_for(tune)
  removed = take_away(edit @animals, @still_in.size - 1, edit dice.open)
  @votes = Map()
  @round_number += 1
  @round = round.deal(edit dice, tune, @still_in, @animals)
  Changeover { removed, votes }
}

// Removes animals at random until only `left` remain, and returns them.
fn take_away(edit animals: List<Animal>, left: Size, edit rng: Rng) -> List<Animal> {
  var removed = List<Animal>()
  while animals.size > left { removed.push(animals.remove(rng.below(animals.size))) }
  removed
}

// Someone who disconnects leaves no list and no vote behind.
pub fn Game.withdraw(edit self, name: Name) {
  claim every other: PlayerName {
    @still_in.has(other) == (other != name and (old @still_in).has(other))
  }

  claim @keeps_other_votes(old self, name)

  @players.retain(player => player != name)
  @still_in.retain(player => player != name)
  @votes.swap_remove(name)
  if edit @round is some(playing) { playing.withdraw(name) }
}
