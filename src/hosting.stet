// What the hall does by itself: it starts games, and starts and stops the music.
part of hall

// Does whatever is due. Call it before and after every change, and at the deadline.
pub fn Hall.advance(edit self, now: MonotonicTime, edit dice: Dice) {
  // The music stops as soon as time is up or everyone has chosen, and no sooner.
  claim (Hall.stop_music called) == (old self).is_time_to_stop(now)

  // A game's deadline stays where it is until the next round or break begins.
  claim if (old @game) is some(current)
      and not current.is_over()
      and (old @deadline) is some(time) {
    if current.round is none and now >= time {
      @game?.round is not none and @deadline == now + @timing.choosing
    } else if not (old self).is_time_to_stop(now) {
      identical(self, old self)
    }
  }

  // A game that goes on has at least two players, of whom one is a person, and a deadline.
  claim if @game is some(current) {
    current.still_in.size > 1
      and (any name in current.still_in { not is_computer(name) })
      and (@deadline is not none or identical(self, old self))
  }

  if @game is some(current) and not current.is_over() {
    is_due = @is_past_deadline(now)
    if current.round is some(playing) {
      if is_due or playing.walkers.all(walker => walker.has_chosen()) { @stop_music(now) }
    } else if is_due {
      @start_round(now, edit dice)
    }
  }

  if @game is some(current) and current.is_over() { @end_game(current.still_in) }
  if @game is none { @gather(now, edit dice) }
}

fn Hall.is_past_deadline(self, now: MonotonicTime) -> Bool {
  @deadline is some(time) and now >= time
}

// Once there are enough players, waits a while for any other guests to get in line.
fn Hall.gather(edit self, now: MonotonicTime, edit dice: Dice) {
  proved require @game is none

  // A computer never takes a place that a person in line could have had.
  claim if @game is some(started) and (any name in started.players { is_computer(name) }) {
    every entrant in old @line { started.players.has(entrant.name) }
  }

  // A game has no computers unless somebody in line asked for them.
  claim if @game is some(started) and (every entrant in old @line { entrant.game_size is none }) {
    every name in started.players { not is_computer(name) }
  }

  // The first ten in line play, with whatever computers they asked for.
  claim if @game is some(started) { started.players == players_for((old @line).first_items(10)) }

  // It starts just when the line has enough players, and there's nobody or no time left to wait
  // for.
  claim (@game is not none) == (old self).is_time_to_start(now)
  claim @line == if @game is none { old @line } else { (old @line)[min((old @line).size, 10)..] }

  if not @has_enough_in_line() {
    if @deadline.take() is not none { @tell_everyone(screen.on_hold) }
  } else if @line.size >= min(@guests.size, max_players) or @is_past_deadline(now) {
    entrants = copy @line.first_items(max_players)
    @line.remove_range(0, entrants.size)
    @game = game.start(edit dice, players_for(entrants))
    @announce_round(now)
  } else if @deadline is none {
    @deadline = now + @timing.gathering
    @tell_everyone(screen.last_call(@timing.gathering))
  }
}

// Computers bring a game up to the largest size that any of its people asked for.
fn players_for(entrants: [Entrant]) -> List<PlayerName> {
  proved require 1 <= entrants.size <= 10
  claim entrants.size <= result.size <= 10
  claim every entrant in entrants {
    if entrant.game_size is some(asked) { asked <= result.size }
  }

  claim result.size == entrants.size or any entrant in entrants { entrant.game_size == result.size }
  claim every place, name in result {
    if place < entrants.size { name == entrants[place].name } else { is_computer(name) }
  }

  claim if entrants.all_distinct(entrant => entrant.name) { result.all_distinct(name => name) }

  size = entrants.filter_map(entrant => entrant.game_size).max() else entrants.size
  player.with_computers(entrants.map(entrant => entrant.name), size)
}

fn Hall.start_round(edit self, now: MonotonicTime, edit dice: Dice) {
  proved require @game is some(current) and current.round is none and not current.is_over()
  claim @game is some(current) and not current.is_over()

  // The animals that are announced are just those that were on the carousel and no longer are.
  claim Hall.announce_changeover.calls.size == 1
  claim (old @game) is some(earlier)
    and @game is some(later)
    and any Hall.announce_changeover(_, changeover) returned _ {
      every animal: Animal {
        changeover.removed.has(animal)
          == (earlier.animals.has(animal) and not later.animals.has(animal))
      }
    }

  // Each guest is told what has changed, and is then shown their own screen.
  claim (old @game) is some(earlier) and every guest: Name {
    texts_for(guest, @mail)
      == if @guests.has(guest) {
        texts_for(guest, old @mail)
          + screen.changeover(earlier.preview(old dice.open).0)
          + [@round_screen(guest, now)]
      } else {
        texts_for(guest, old @mail)
      }
  }

  edit current = @game else panic("there's no game")
  changeover = current.start_round(edit dice)
  @announce_changeover(changeover)
  @announce_round(now)
}

fn Hall.announce_changeover(edit self, changeover: Changeover) {
  claim @is_sent_to_everyone(old self, screen.changeover(changeover))

  for line in screen.changeover(changeover) { @tell_everyone(line) }
}

fn Hall.announce_round(edit self, now: MonotonicTime) {
  claim identical(self, Hall { ..old self, mail: @mail, deadline: @deadline })
    and @deadline == now + @timing.choosing

  // Each guest gets their own screen, and nobody else's.
  claim every guest: Name {
    texts_for(guest, @mail)
      == if @guests.has(guest) {
        texts_for(guest, old @mail) + [@round_screen(guest, now)]
      } else {
        texts_for(guest, old @mail)
      }
  }

  @deadline = now + @timing.choosing
  for guest in copy @guests { @tell(guest, @round_screen(guest, now)) }
}

fn Hall.round_screen(self, name: Name, now: MonotonicTime) -> Text {
  current = @game else panic("there's no game")
  playing = current.round else panic("the music isn't playing")
  deadline = @deadline else panic("a round has no deadline")
  screen.round_page(
    current.round_number,
    playing.picture(),
    screen.chart(playing, name),
    deadline - now,
  )
}

fn Hall.stop_music(edit self, now: MonotonicTime) {
  claim @timing == old @timing
    and @game is some(stopped)
    and stopped.round is none
    and (stopped.is_over() or @deadline == now + @timing.pause)

  edit current = @game else panic("there's no game")
  ending = current.stop_music()
  report = screen.round_result(ending, current.seatless_rounds)
  is_over = current.is_over()
  voters = @guests.filter(guest => current.is_out(guest))
  @tell_everyone(report)
  if is_over { return }

  @deadline = now + @timing.pause
  @mail.append(voters.map(voter => Letter { to: voter, text: screen.ballot(), kind: :news }))
  @tell_everyone(screen.round_countdown(@timing.pause))
}

fn Hall.end_game(edit self, winners: [PlayerName]) {
  @tell_everyone(screen.game_result(winners))
  @game = none
  @deadline = none
}
