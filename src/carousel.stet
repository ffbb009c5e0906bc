// The carousel: its rings, animals and tunes, and how far a player is from an animal.

// Players and rings all go round past the same marks, which are a step apart.
pub const track_size = 24
pub const reach = 7          // the most steps that a player can dash when the music stops
pub const walking_speed = 2  // in steps a beat, like the speeds of the rings

pub type Mark = Int where 0 <= it < track_size
pub type Beat = Int where 1 <= it <= 16
pub type Speed = Int where -8 <= it <= 8  // A ring with a negative speed turns backward.

// `depth` is how many steps it takes to get in to the ring from the path.
pub table Ring | depth: Size {
  outer        | 0
  middle       | 1
  inner        | 2
}

// No two begin with the same letter, so one letter is enough to type or draw each.
pub table Animal | ring: Ring {
  bear           | :outer
  camel          | :middle
  dragon         | :inner
  elephant       | :outer
  frog           | :middle
  giraffe        | :inner
  horse          | :outer
  lion           | :middle
  swan           | :inner
}

// A tune sets the speed of each ring, and stops on one of eight beats.
pub table Tune | first_beat: Beat | outer: Speed | middle: Speed | inner: Speed | mood: Str {
  lullaby      | 3                | 1            | 3             | 4            | "gentle"
  waltz        | 5                | 3            | 4             | 5            | "steady"
  tango        | 4                | -1           | 4             | -2           | "contrary"
  galop        | 7                | 5            | 7             | 6            | "wild"
}

pub const beats_per_tune = 8

pub fn Tune.last_beat(self) -> Beat { @first_beat + beats_per_tune - 1 }

// The beats on which this tune may stop.
pub fn Tune.beats(self) -> List<Beat> {
  claim every beat: Beat { result.has(beat) == (@first_beat <= beat <= @last_beat()) }

  var beats = List<Beat>()
  for beat in @first_beat..@last_beat() + 1 { beats.push(beat) }
  beats
}

pub fn Tune.speed(self, ring: Ring) -> Speed {
  match ring {
    :outer => @outer
    :middle => @middle
    :inner => @inner
  }
}

// An animal, and the mark that it's at when the music starts.
pub data Mount { animal: Animal, start: Mark }

pub fn mark_after(start: Mark, speed: Speed, beat: Beat) -> Mark {
  (start + speed * beat).floor_mod(track_size)
}

// The steps from one mark to another, the shorter way round.
fn steps_between(from: Mark, to: Mark) -> Size {
  claim result <= track_size / 2
  claim (from + result) % track_size == to or (to + result) % track_size == from

  apart = (from - to).abs()
  min(apart, track_size - apart)
}

// How far a player who set out from `start` is from an animal, if the tune stops on this beat.
pub fn distance(start: Mark, mount: Mount, tune: Tune, beat: Beat) -> Size {
  ring = mount.animal.ring
  player = mark_after(start, walking_speed, beat)
  steps_between(player, mark_after(mount.start, tune.speed(ring), beat)) + ring.depth
}
