// The carousel: its rings, animals and tunes, and how far a player is from an animal.

// Players and rings all go round past the same marks, which are a step apart.
pub const track_size = 24
pub const reach = 7  // the most steps that a player can dash when the music stops

pub type Mark = Int where 0 <= it < track_size
pub type Beat = Int where 0 <= it <= 16
pub type Speed = Int where -8 <= it <= 8  // A ring with a negative speed turns backward.

// How fast a player walks. Like a ring's, this speed is in steps a beat.
pub table Pace | speed: Size {
  slow         | 1
  steady       | 2
  fast         | 3
}

// `depth` is how many steps it takes to get in to the ring from the path.
pub table Ring | depth: Size {
  outer        | 0
  middle       | 1
  inner        | 2
}

// `pole` is where the animal stands on its ring. No two begin with the same letter, so one letter
// is enough to type each.
pub table Animal | ring: Ring | pole: Mark {
  bear           | :outer     | 0
  camel          | :middle    | 0
  dragon         | :inner     | 0
  elephant       | :outer     | 8
  frog           | :middle    | 8
  giraffe        | :inner     | 8
  horse          | :outer     | 16
  lion           | :middle    | 16
  swan           | :inner     | 16
}

// A tune sets the speed of each ring, and stops on one of eight beats.
pub table Tune | first_beat: Beat | outer: Speed | middle: Speed | inner: Speed | mood: Str {
  lullaby      | 3                | 1            | 3             | 4            | "gentle"
  waltz        | 5                | 3            | 4             | 5            | "lilting"
  tango        | 4                | -1           | 4             | -2           | "contrary"
  galop        | 7                | 5            | 7             | 6            | "wild"
}

pub const beats_per_tune = 8

pub fn Tune.last_beat(self) -> Beat { @first_beat + beats_per_tune - 1 }

// The beats on which this tune may stop.
pub fn Tune.beats(self) -> List<Beat> {
  claim every beat: Beat { result.has(beat) == (@first_beat <= beat <= @last_beat()) }

  var beats = List<Beat>()
  for beat in @first_beat..@last_beat() + 1 { beats.push(beat) }
  beats
}

pub fn Tune.speed(self, ring: Ring) -> Speed {
  match ring {
    :outer => @outer
    :middle => @middle
    :inner => @inner
  }
}

// The carousel as the music starts. `turns` is how far round each ring is, from the outside in.
pub data Carousel { tune: Tune, turns: [Mark; 3] }

// Where an animal is on a beat. Beat 0 is the start.
pub fn Carousel.mark_of(self, animal: Animal, beat: Beat) -> Mark {
  (@turns[Int(animal.ring)] + animal.pole + @tune.speed(animal.ring) * beat).floor_mod(track_size)
}

// The steps from one mark to another, the shorter way round.
fn steps_between(from: Mark, to: Mark) -> Size {
  claim result <= track_size / 2
  claim (from + result) % track_size == to or (to + result) % track_size == from

  apart = (from - to).abs()
  min(apart, track_size - apart)
}

// How far an animal has gone round by a beat, counting from mark 0 and including whole laps.
spec fn Carousel.travel(self, animal: Animal, beat: Beat) -> Int {
  animal.pole + match animal.ring {
    :outer => @turns[0] + @tune.outer * beat
    :middle => @turns[1] + @tune.middle * beat
    :inner => @turns[2] + @tune.inner * beat
  }
}

// Whether this many steps, forward or back, make up a lead, give or take whole laps.
spec fn closes(lead: Int, steps: Int) -> Bool {
  (lead - steps).floor_mod(track_size) == 0 or (lead + steps).floor_mod(track_size) == 0
}

// How far a player who set out from `start` is from an animal, if the music stops on this beat.
pub fn Carousel.distance(self, start: Mark, pace: Pace, animal: Animal, beat: Beat) -> Size {
  // It's the fewest steps that bring the player level with the animal, and then those to get in.
  spec lead = @travel(animal, beat) - (start + pace.speed * beat)
  claim result >= animal.ring.depth and closes(lead, result - animal.ring.depth)
  claim every fewer in 0..result - animal.ring.depth { not closes(lead, fewer) }

  player = (start + pace.speed * beat) % track_size
  steps_between(player, @mark_of(animal, beat)) + animal.ring.depth
}
