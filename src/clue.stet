// The private clues about the beat on which the music stops.
import random { Rng }
import ./carousel { Beat, Tune }

pub type Clue =
  | odd
  | even
  | earlier_than(Beat)
  | later_than(Beat)
  | from_to(Beat, Beat)
  | not_from_to(Beat, Beat)

// Whether the clue is true if the music stops on this beat.
pub fn Clue.allows(self, beat: Beat) -> Bool {
  match self {
    :odd => beat % 2 == 1
    :even => beat % 2 == 0
    :earlier_than(limit) => beat < limit
    :later_than(limit) => beat > limit
    :from_to(first, last) => first <= beat <= last
    :not_from_to(first, last) => beat < first or beat > last
  }
}

pub fn Clue.sentence(self) -> Text {
  match self {
    :odd => "The music stops on an odd beat."
    :even => "The music stops on an even beat."
    :earlier_than(limit) => "The music stops before beat {limit}."
    :later_than(limit) => "The music stops after beat {limit}."
    :from_to(first, last) => "The music stops on one of beats {first} to {last}."
    :not_from_to(first, last) => "The music stops on none of beats {first} to {last}."
  }
}

// The beats that someone with this clue has to plan for.
pub fn Clue.open_beats(self, tune: Tune) -> List<Beat> {
  claim every beat in tune.beats() { result.has(beat) == @allows(beat) }

  tune.beats().filter(beat => @allows(beat))
}

// Every clue that leaves three or four beats open, so that nobody's is much better than another's.
fn fair_clues(tune: Tune) -> List<Clue> {
  var clues: List<Clue> = [:odd, :even]
  for first in tune.beats() {
    clues.push(:earlier_than(first))
    clues.push(:later_than(first))
    for last in tune.beats() {
      if tune.first_beat < first < last < tune.last_beat() {
        clues.push(:from_to(first, last))
        clues.push(:not_from_to(first, last))
      }
    }
  }

  clues.filter(clue => 3 <= clue.open_beats(tune).size <= 4)
}

pub fn draw(edit rng: Rng, tune: Tune, stop: Beat) -> Clue {
  claim result.allows(stop)

  true_clues = fair_clues(tune).filter(clue => clue.allows(stop))
  true_clues[rng.below(true_clues.size)]  // There's always one, since a beat is odd or even.
}
