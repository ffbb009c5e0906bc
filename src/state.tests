import sim
import ./command { Request }
import ./mail { Kind, max_outbox_size }
import ./session

const timing = Timing { gathering: 30s, choosing: 60s, pause: 15s }

with Shared = new(timing)

// Starts a game. Nothing keeps time in these tests, as when the server is too busy to wake up.
fn start_game() -> List<Guest> {
  var guests = List<Guest>()
  for name in ["ann", "bob", "cy", "dee"] { guests.push(join(name)) }
  for guest in guests { ask(guest.name, :ready) }

  guests
}

fn join_onlookers(count: Size) -> List<Guest> {
  var guests = List<Guest>()
  for number in 0..count { guests.push(join("onlooker{number}")) }
  for guest in guests { _ = take_outbox(guest.name) }
  guests
}

fn who(guest: Guest) -> Text {
  ask(guest.name, :who)
  take_outbox(guest.name).text().lines().last() else panic("there's no answer")
}

// Runs `work` under these limits, as the listener runs a connection. Returns false if it's stopped.
fn runs_to_its_end(limits: tasks.Limits, work: concurrent fn()) -> Bool {
  tasks.isolated(limits, count_frozen: false, work) catch tasks.StopReport(_) { return false }
  true
}

type Shortfall = Int where 0 <= it <= max_outbox_size
type LineSize = Int where 50 <= it <= 4000

// How far behind some guests are. A shortfall is how much more would fit.
data Backlog { talk_shortfall: Shortfall, news_shortfall: Shortfall, line_size: LineSize }

// This is 65,000 bytes of each kind.
const nearly_full = Backlog { talk_shortfall: 536, news_shortfall: 536, line_size: 100 }

// Fills each guest's outbox with talk and then with news, in lines of one size.
fn Backlog.pile_up(self, guests: [Guest]) {
  for (kind, shortfall) in [(Kind.talk, @talk_shortfall), (Kind.news, @news_shortfall)] {
    for guest in guests {
      letter = Letter { to: guest.name, text: "x".repeat(@line_size - 1), kind }
      shared_state.change(Shared, (state, _) => {
        edit outbox = state.outboxes.at_to_edit(letter.to)
        for _ in 0..(max_outbox_size - shortfall) / @line_size { outbox.add(letter) }
      })
    }
  }
}

test "a guest who falls far behind is cut off, and the others still get their mail" {
  ann = join("ann")
  bob = join("bob")
  for _ in 0..3000 {
    _ = join("visitor")
    expect take_outbox(ann.name).text().ends_with("visitor arrives.\nvisitor leaves.\n")
  }

  outbox = take_outbox(bob.name)
  expect outbox.is_last and outbox.text().ends_with("\nYou fell too far behind.\n")
  expect outbox.text().size < max_outbox_size + 100
  expect not shared_state.read(Shared, state => state.outboxes.has("visitor"))
}

test "a guest who is far behind misses whole lines of talk, and has as much room as ever for news" {
  ann = join("ann")
  bob = join("bob")
  _ = take_outbox(bob.name)
  line = "ann says: {"x".repeat(120)}\n"
  for _ in 0..600 {
    ask(ann.name, :say("x".repeat(120)))
    expect take_outbox(ann.name).text().ends_with(line)
    _ = tasks.sleep(2s)
  }

  visit = "visitor arrives.\nvisitor leaves.\n"
  visits = max_outbox_size / visit.size
  is_one_too_many = each(false, true)
  for _ in 0..visits + Int(is_one_too_many) { _ = join("visitor") }
  outbox = take_outbox(bob.name)
  expect outbox.text().starts_with(line.repeat(max_outbox_size / line.size) + visit.repeat(visits))
  expect outbox.is_last == is_one_too_many
}

test "a command that comes after the deadline finds that the music has stopped" {
  guests = start_game()
  _ = take_outbox("ann")
  _ = tasks.sleep(62s)
  request = each(Request.look, Request.try_for([:bear], :steady))
  ask(guests[0].name, request)
  heard = take_outbox(guests[0].name).text()
  expect heard.starts_with("\n*** The music stops") and heard.contains("ann just keeps walking.")
}

test "players who leave after the deadline don't hand the game to the last one" {
  var guests = start_game()
  _ = tasks.sleep(62s)
  guests.truncate(1)
  expect take_outbox(guests[0].name).text().contains("Nobody wins this game.")
}

test "a guest gets in line though 94 onlookers are as far behind as they can be" {
  ann = join("ann")
  onlookers = join_onlookers(94)
  nearly_full.pile_up(onlookers)
  expect runs_to_its_end(session.options.limits, () => { ask(ann.name, :ready) })

  expect take_outbox(ann.name).text().contains("ann is ready for the next game (1 in line")
}

test "a guest whose connection runs out of memory in a crowded hall can come back" {
  sim.allow_panics(1)
  onlookers = join_onlookers(94)
  expect not runs_to_its_end(session.options.limits, () => {
    ann = join("ann")
    nearly_full.pile_up(onlookers)
    Log.line("{ann.name.repeat(session.options.limits.memory).size}")
  })

  expect join("ann").name == "ann"
}

test "however far behind the others are, whatever a guest does fits well within their memory" (
  backlog: Backlog,
  is_in_game: Bool,
  requests: List<Request>,
) {
  var guests = start_game()
  if not is_in_game { guests.truncate(1) }
  onlookers = join_onlookers(95)
  backlog.pile_up(onlookers)
  expect runs_to_its_end(tasks.Limits { memory: session.options.limits.memory / 8 }, () => {
    visitor = join("visitor")
    for request in requests {
      ask(visitor.name, request)
      ask(guests[0].name, request)
    }
  })
}

type TaskEnd = returns | fails_to_read | panics | runs_out_of_memory

test "however a connection's task ends, its guest is gone from the hall, the line and the game" {
  task_end = each(TaskEnd.all)
  status = each("", " (ready)", " (playing)")
  if task_end is :panics | :runs_out_of_memory { sim.allow_panics(1) }
  dee = join("dee")
  onlookers = join_onlookers(98)
  _ = tasks.isolated(session.options.limits, count_frozen: false, () => {
    ann = join("ann")
    if status != "" { ask(ann.name, :fill(4)) }

    if status == " (playing)" { _ = tasks.sleep(30s) }
    expect who(dee).contains(", ann{status}")
    Backlog { talk_shortfall: 0, news_shortfall: 4000, line_size: 1000 }.pile_up(onlookers)
    match task_end {
      :returns => {}
      :fails_to_read => fail NoAnswer {}
      :panics => panic("a bug")
      :runs_out_of_memory => Log.line("{ann.name.repeat(session.options.limits.memory).size}")
    }
  }) catch _ {}

  expect who(dee) == "Here: dee, {onlookers.map(guest => guest.name).join(", ")}."
  expect join("ann").name == "ann"
}

test "an onlooker who talks and doesn't read is told both lines or neither, and isn't cut off"
    with Shared = new(Timing { ..timing, choosing: 2h }) {
  players = start_game()
  eve = join("eve")
  _ = take_outbox(eve.name)
  speech = "x".repeat(each(1, 60, 120))
  for _ in 0..1800 {
    ask(eve.name, :say(speech))
    _ = tasks.sleep(2s)
  }

  lines = "eve says: {speech}\nThose still in the game can't hear you.\n"
  expect not is_too_far_behind(eve.name)
  expect take_outbox(eve.name).text() == lines.repeat(max_outbox_size / lines.size)
  expect not take_outbox(players[0].name).text().contains("eve says")
}
