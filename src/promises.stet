// The terms in which the claims in hall.stet and hosting.stet are made. `earlier` is the hall
// before the call. These state each rule a second time, with numbers and words of their own, so
// that a slip in the code can't change them too. Keep them apart from the code that they check.
part of hall

// Nothing that a guest does moves the deadline, or starts or ends a game or a round by itself.
pub spec fn Hall.keeps_time_with(self, earlier: Hall) -> Bool {
  @deadline == earlier.deadline
    and @timing == earlier.timing
    and @game?.round_number == earlier.game?.round_number
    and (@game?.round is none) == (earlier.game?.round is none)
}

// Whatever someone who isn't in the game does, those who are in it are sent nothing.
spec fn Hall.spares_players(self, earlier: Hall, actor: Name) -> Bool {
  if earlier.game is some(current) and not current.still_in.has(actor) {
    every guest: Name {
      if current.still_in.has(guest) { texts_for(guest, @mail) == texts_for(guest, earlier.mail) }
    }
  }
}

// Everyone but the actor keeps their place and request in line, their place in the game and their
// hand.
spec fn Hall.leaves_others_alone(self, earlier: Hall, actor: Name) -> Bool {
  @line.filter(entrant => entrant.name != actor)
      == earlier.line.filter(entrant => entrant.name != actor)
    and every other: PlayerName {
      if other != actor {
        @game?.still_in.has(other) == earlier.game?.still_in.has(other)
          and @game?.round?.hand_of(other) == earlier.game?.round?.hand_of(other)
      }
    }
}

spec fn Hall.changes_line_as_asked(self, earlier: Hall, name: Name, request: Request) -> Bool {
  // Someone who is still in a game can't change the line.
  if @is_playing(name) { return @line == earlier.line }

  match request {
    // Anyone else can get in line, at the back.
    :ready => if not earlier.is_in_line(name) { @line == earlier.line + [Entrant { name }] }

    // `fill` does the same, or keeps the place that they have, and replaces any size they asked
    // for.
    :fill(size) => {
      asking = Entrant { name, game_size: size }
      @line == match earlier.line.find_where(entrant => entrant.name == name) {
        some(place) => earlier.line.with_item_at(place, asking)
        none => earlier.line + [asking]
      }
    }
    else => true
  }
}

// A player's latest good list is the one that the round holds.
spec fn Hall.holds_latest_list(self, earlier: Hall, name: Name, request: Request) -> Bool {
  if request is :try_for(choices, pace)
      and earlier.game?.round is some(playing)
      and playing.accepts(name, choices) {
    @game?.round?.hand_of(name) is some(hand) and hand.choices == choices and hand.pace == pace
  }
}

// Talking never changes a list, a vote, a place in line or a deadline.
spec fn Hall.only_talks(self, earlier: Hall) -> Bool {
  identical(self, Hall { ..earlier, last_spoke: @last_spoke, mail: @mail })
}

// Each guest is sent just what they should be of a `say`.
spec fn Hall.passes_on(self, earlier: Hall, speaker: Name, line: Text, now: MonotonicTime) -> Bool {
  every guest: Name {
    texts_for(guest, @mail)
      == texts_for(guest, earlier.mail)
        + if guest == speaker {
          earlier.told_to_speaker(speaker, line, now)
        } else {
          earlier.told_to_listener(guest, speaker, line, now)
        }
  }
}

// A speaker is told if it's too soon, or if the players can't hear them.
spec fn Hall.told_to_speaker(self, speaker: Name, line: Text, now: MonotonicTime) -> [Text] {
  if @must_wait(speaker, now) { return [Text("! Wait a moment before you say more.")] }
  is_unheard = @game is some(current) and not current.still_in.has(speaker)
  if is_unheard { [line + "\nThose still in the game can't hear you."] } else { [line] }
}

// Unless it's too soon, every other guest hears it, but players only hear each other.
spec fn Hall.told_to_listener(
  self,
  guest: Name,
  speaker: Name,
  line: Text,
  now: MonotonicTime,
) -> [Text] {
  can_hear = @guests.has(guest) and (@is_playing(speaker) or not @is_playing(guest))
  if can_hear and not @must_wait(speaker, now) { [line] } else { [] }
}

// Only an accepted `say` starts a wait, and only for the speaker.
spec fn Hall.starts_wait_if_heard(
  self,
  earlier: Hall,
  name: Name,
  request: Request,
  now: MonotonicTime,
) -> Bool {
  is_heard = request is :say(_) and not earlier.must_wait(name, now)
  every guest: Name {
    @last_spoke.get(guest)
      == if guest == name and is_heard { some(now) } else { earlier.last_spoke.get(guest) }
  }
}

spec fn Hall.must_wait(self, name: Name, now: MonotonicTime) -> Bool {
  @last_spoke.get(name) is some(time) and now - time < 2s
}

spec fn Hall.is_time_to_stop(self, now: MonotonicTime) -> Bool {
  @game is some(current)
    and not current.is_over()
    and current.round is some(playing)
    and ((@deadline is some(time) and now >= time)
      or every walker in playing.walkers { walker.has_chosen() })
}

spec fn Hall.is_time_to_start(self, now: MonotonicTime) -> Bool {
  (@line.size >= 4 or any entrant in @line { entrant.game_size is not none })
    and (@line.size >= @guests.size
      or @line.size >= 10
      or (@deadline is some(time) and now >= time))
}

// What this mail says to one guest.
spec fn texts_for(guest: Name, mail: [Letter]) -> [Text] {
  opaque
  mail.filter(letter => letter.to == guest).map(letter => letter.text)
}

// Whether each guest has been sent these texts since `earlier`, and nothing else has happened.
spec fn Hall.is_sent_to_everyone(self, earlier: Hall, texts: [Text]) -> Bool {
  identical(self, Hall { ..earlier, mail: @mail }) and every guest: Name {
    texts_for(guest, @mail)
      == if @guests.has(guest) {
        texts_for(guest, earlier.mail) + texts
      } else {
        texts_for(guest, earlier.mail)
      }
  }
}
