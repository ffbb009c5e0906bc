// Everyone who is connected, the line for the next game, and the game in progress. The hall never
// waits or sends: it's told the time, and leaves letters to be delivered.
import ./carousel { Animal, Pace, Tune }
import ./clue { Clue }
import ./command { Name, Request, Speech }
import ./dice { Dice }
import ./game { Changeover, Game, GameSize, max_players, min_players }
import ./mail { Kind, Letter }
import ./player { PlayerName, is_computer }
import ./round { Round }
import ./screen

part hosting, promises, secrecy

pub const max_guests = 100
const wait_between_speeches = 2s

// How long the hall waits for more players, for the players' lists, and between rounds.
pub data Timing { gathering: Duration, choosing: Duration, pause: Duration }

pub type JoinRefusal = name_taken | hall_full

// A guest in line. They have a `game_size` if they've asked for computers.
data Entrant { name: Name, game_size: GameSize? = none }

pub type Hall {
  timing: Timing,
  guests: List<Name> = [],
  line: List<Entrant> = [],  // those who are ready for the next game, in the order they said so
  game: Game? = none,
  pub readonly deadline: MonotonicTime? = none,  // when `advance` next has something to do
  last_spoke: Map<Name, MonotonicTime> = Map(),  // when each guest's last `say` was accepted
  mail: List<Letter> = [],
}
  claim @guests.all_distinct(name => name) and @line.all_distinct(entrant => entrant.name)

pub fn Hall.new(timing: Timing) -> Hall { Hall { timing } }

pub fn Hall.take_mail(edit self) -> List<Letter> { replace(edit @mail, []) }

pub fn Hall.join(edit self, name: Name) fails JoinRefusal {
  claim @keeps_time_with(old self)
  claim @spares_players(old self, name) and @leaves_others_alone(old self, name)

  if @guests.has(name) { fail JoinRefusal.name_taken }
  if @guests.size >= max_guests { fail JoinRefusal.hall_full }
  @tell_news_of(name, screen.arrival(name))
  @guests.push(name)
  @tell(name, screen.greeting(name))
  @who(name)
  if @game is not none { @tell(name, screen.game_under_way) }
}

pub fn Hall.leave(edit self, name: Name) {
  claim @keeps_time_with(old self)
  claim @spares_players(old self, name) and @leaves_others_alone(old self, name)

  @guests.retain(guest => guest != name)
  @line.retain(entrant => entrant.name != name)
  @last_spoke.swap_remove(name)
  @tell_news_of(name, screen.departure(name))
  if edit @game is some(current) { current.withdraw(name) }
}

pub fn Hall.handle(edit self, name: Name, request: Request, now: MonotonicTime) {
  claim @keeps_time_with(old self)
  claim @spares_players(old self, name) and @leaves_others_alone(old self, name)
  claim @changes_line_as_asked(old self, name, request)
  claim @holds_latest_list(old self, name, request)
  claim @starts_wait_if_heard(old self, name, request, now)
  claim if request is :say(speech) {
    @only_talks(old self) and @passes_on(old self, name, screen.spoken_line(name, speech), now)
  }

  match request {
    :who => @who(name)
    :look => @look(name, now)
    :ready => @ready(name)
    :fill(size) => @fill(name, size)
    :try_for(choices, pace) => @choose(name, choices, pace)
    :vote(tune) => @vote(name, tune)
    :say(speech) => @say(name, speech, now)
  }
}

fn Hall.who(edit self, name: Name) {
  computers = @game?.players.filter(is_computer) else []
  entries = @guests.map(guest => screen.roll_entry(guest, @status(guest)))
    + computers.map(computer => screen.roll_entry(computer, @status(computer)))
  @tell(name, screen.roll_call(entries))
}

fn Hall.status(self, name: PlayerName) -> screen.Status {
  if @is_in_line(name) { return :ready }
  current = @game else return :watching
  if current.still_in.has(name) {
    :playing
  } else if current.is_out(name) {
    :out
  } else {
    :watching
  }
}

fn Hall.look(edit self, name: Name, now: MonotonicTime) {
  if @game?.round is not none { return @tell(name, @round_screen(name, now)) }
  @tell(name, match @deadline {
    some(time) if @game is none => screen.game_countdown(time - now)
    some(time) => screen.round_countdown(time - now)
    none => screen.players_needed(@line.size, @is_in_line(name))
  })
}

fn Hall.is_playing(self, name: Name) -> Bool {
  @game is some(current) and current.still_in.has(name)
}

fn Hall.is_in_line(self, name: PlayerName) -> Bool { @line.any(entrant => entrant.name == name) }

fn Hall.has_enough_in_line(self) -> Bool {
  @line.size >= min_players or @line.any(entrant => entrant.game_size is not none)
}

fn Hall.ready(edit self, name: Name) {
  if @is_playing(name) { return @tell(name, screen.still_playing) }
  if @is_in_line(name) { return @tell(name, screen.already_in_line) }
  @get_in_line(name)
  if not @has_enough_in_line() { @tell(name, screen.fill_hint) }
}

fn Hall.fill(edit self, name: Name, size: GameSize) {
  if @is_playing(name) { return @tell(name, screen.still_playing) }
  if not @is_in_line(name) { @get_in_line(name) }
  place = @line.find_where(entrant => entrant.name == name) else panic("they aren't in line")
  had_asked = @line[place].game_size is not none
  @line[place].game_size = size
  @tell(name, screen.your_fill(size))
  if not had_asked { @tell_news_of(name, screen.fill_news(name)) }
}

fn Hall.get_in_line(edit self, name: Name) {
  proved require not @is_in_line(name)

  @line.push(Entrant { name })
  news = screen.readiness(name, @line.size)
  @tell(name, news)
  @tell_news_of(name, news)
}

fn Hall.choose(edit self, name: Name, choices: [Animal], pace: Pace) {
  had_chosen = @has_chosen(name)
  reply = @take_list(name, choices, pace)
  @tell(name, reply)
  if @has_chosen(name) and not had_chosen { @tell_everyone(screen.choice_news(name)) }
}

// Returns the reply, which only that player may see.
fn Hall.take_list(edit self, name: Name, choices: [Animal], pace: Pace) -> Text {
  edit current = @game else return screen.list_refusal(:not_walking)
  current.choose(name, choices, pace) catch refusal { return screen.list_refusal(refusal) }
  screen.your_plan(choices, pace)
}

fn Hall.has_chosen(self, name: Name) -> Bool { @game?.round?.has_chosen(name) == true }

fn Hall.vote(edit self, name: Name, tune: Tune) {
  is_counted = edit @game is some(current) and current.vote(name, tune)
  @tell(name, if is_counted { screen.your_vote(tune) } else { screen.only_out_can_vote })
}

fn Hall.say(edit self, name: Name, speech: Speech, now: MonotonicTime) {
  if @last_spoke.get(name) is some(time) and now - time < wait_between_speeches {
    return @tell(name, screen.too_soon_to_speak)
  }

  @last_spoke[name] = now
  line = screen.spoken_line(name, speech)
  @post_to_each(@audience_of(name), line, :talk)

  // It's one letter, so that a speaker who is far behind gets both lines or neither.
  is_unheard = @game is not none and not @is_playing(name)
  echo = if is_unheard { line + "\n{screen.unheard}" } else { line }
  @post(name, echo, :talk)
}

// The other guests who hear what this one does or says. Those who are still in a game only hear of
// each other, so that nobody else can scroll their clues away.
fn Hall.audience_of(self, subject: Name) -> List<Name> {
  claim result.all_distinct(name => name)
  claim every guest: Name {
    result.has(guest)
      == (@guests.has(guest)
        and guest != subject
        and (@is_playing(subject) or not @is_playing(guest)))
  }

  @guests.filter(guest => guest != subject and (@is_playing(subject) or not @is_playing(guest)))
}

fn Hall.tell_news_of(edit self, subject: Name, text: Str) {
  @post_to_each(@audience_of(subject), text, :news)
}

fn Hall.tell_everyone(edit self, text: Str) {
  claim @is_sent_to_everyone(old self, [Text(text)])

  @post_to_each(copy @guests, text, :news)
}

fn Hall.tell(edit self, name: Name, text: Str) { @post(name, text, :news) }

fn Hall.post_to_each(edit self, names: [Name], text: Str, kind: Kind) {
  proved require names.all_distinct(name => name)
  claim identical(self, Hall { ..old self, mail: @mail })
  claim every guest: Name {
    texts_for(guest, @mail)
      == if names.has(guest) {
        texts_for(guest, old @mail) + [Text(text)]
      } else {
        texts_for(guest, old @mail)
      }
  }

  for name in names { @post(name, text, kind) }
}

fn Hall.post(edit self, name: Name, text: Str, kind: Kind) {
  claim every guest: Name {
    texts_for(guest, @mail)
      == if guest == name {
        texts_for(guest, old @mail) + [Text(text)]
      } else {
        texts_for(guest, old @mail)
      }
  }

  @mail.push(Letter { to: name, text, kind })
}
