const timing = Timing { gathering: 30s, choosing: 60s, pause: 15s }
const four: List<Name> = ["ann", "bob", "cy", "dee"]

// A hall with a clock of its own, which keeps all that each guest is sent.
type Fair { hall: Hall, dice: Dice, now: MonotonicTime, heard: Map<Text, Text> = Map() }

// These guests are here, and have read their greetings. Nobody is in line yet.
fn Fair.new(seed: Int, guests: [Name]) -> Fair {
  var fair = Fair { hall: Hall(timing), dice: Dice.seeded(seed), now: MonotonicTime.distant_past() }
  fair.let_in(guests)
  fair.heard = Map()
  fair
}

fn Fair.let_in(edit self, names: [Name]) {
  for name in names {
    @hall.join(name) catch _ { panic("couldn't join") }
  }

  @catch_up()
}

// Each of these guests, who are already here, types `ready`.
fn Fair.line_up(edit self, names: [Name]) {
  for name in names { @ask(name, :ready) }
}

fn Fair.catch_up(edit self) {
  @hall.advance(@now, edit @dice)
  for letter in @hall.take_mail() { @heard.get_or_insert(letter.to, "").add("{letter.text}\n") }
}

fn Fair.wait(edit self, time: Duration) {
  @now += time
  @catch_up()
}

fn Fair.ask(edit self, name: Name, request: Request) {
  @hall.handle(name, request, @now)
  @catch_up()
}

// Returns what a guest has been sent since the last call.
fn Fair.read(edit self, name: Name) -> Text { @heard.swap_remove(name) else "" }

fn Fair.look(edit self, name: Name) -> Text {
  @catch_up()
  _ = @read(name)
  @ask(name, :look)
  @read(name)
}

fn Fair.game(self) -> read Game { @hall.game else panic("there's no game") }

fn guest(number: Int) -> Name { "guest{number}" }
fn numbered(count: Size) -> List<Name> { List.filled_by(count, guest) }

test "three players aren't enough, even if a fourth was ready for a while" {
  var fair = Fair(1, numbered(5))
  fair.line_up(numbered(4))
  fair.hall.leave(guest(0))
  fair.wait(1h)
  expect fair.hall.game is none and fair.hall.deadline is none
  expect fair.read(guest(1)).ends_with("The game is on hold for want of players.\n")
}

test "ten play at once, and those after them play the next game" {
  var fair = Fair(1, numbered(15))
  fair.line_up(numbered(14))
  expect fair.game().players == numbered(10)
  fair.wait(60s)
  fair.wait(30s)
  expect fair.game().players == List.filled_by(4, number => guest(10 + number))
}

test "players who are out are asked for the next tune, and nobody else is" {
  var fair = Fair(1, numbered(11))
  fair.line_up(numbered(10))
  for number in 0..9 {
    fair.ask(guest(number), :try_for(copy Animal.all[number % 7..][..3], :steady))
  }

  fair.wait(60s)
  survivor = fair.game().still_in[0]
  expect fair.read(guest(9)).contains("vote tango")
  for name in [survivor, guest(10)] {
    expect not fair.read(name).contains("vote")
    fair.ask(name, :vote(:galop))
    expect fair.read(name) == "! Only players who are out can vote.\n"
  }

  fair.ask(guest(9), :vote(:tango))
  fair.wait(14s)
  expect fair.read(guest(9)) == "You vote for the tango.\n"
  fair.wait(1s)
  expect fair.read(survivor)
    .contains("1 vote.\n\n=== Round 2 ===\nThe organ plays a contrary tango")
}

test "players hear when one of them leaves, and only the other guests hear of anyone else" {
  var fair = Fair(1, numbered(11))
  fair.line_up(numbered(10))
  fair.heard = Map()
  fair.hall.join("eve")
  fair.ask("eve", :ready)
  fair.hall.leave("eve")
  fair.hall.leave(guest(0))
  fair.catch_up()
  expect fair.read(guest(1)) == "guest0 leaves.\n"
  expect fair.read(guest(10)) == """
    eve arrives.
    eve is ready for the next game (1 in line, 4 needed).
    eve leaves.
    guest0 leaves.\n
    """
}

test "look says what the hall is waiting for, and for how long" {
  var fair = Fair(1, numbered(11))
  fair.line_up(numbered(3))
  expect fair.look(guest(0))
    == "A game needs 4 players, and has 3 so far. Type `fill` to play with computers.\n"
  fair.line_up(numbered(9)[3..])
  fair.wait(29.5s)
  expect fair.look(guest(0)) == "The game starts in 1 second.\n"

  fair.wait(0.5s)
  for number in 1..9 {
    fair.ask(guest(number), :try_for(copy Animal.all[number % 6..][..3], :steady))
  }

  fair.wait(20s)
  expect fair.look(guest(6)).ends_with("""
    You'll walk at a steady pace and try for the bear, then the camel, then the dragon.
    The music stops when everyone has chosen, or in 40 seconds.\n
    """)

  fair.wait(40s)
  expect fair.look(guest(10)) == "The next round starts in 15 seconds.\n"
}

test "until the music stops, others hear the same whatever a player lists" (seed: Int, pace: Pace) {
  var one = Fair(seed, numbered(5))
  one.line_up(numbered(4))
  one.wait(30s)
  var other = copy one
  one.ask(guest(0), :try_for([:bear], :steady))
  other.ask(guest(0), :try_for([:swan], pace))
  other.ask(guest(0), :try_for([:camel], pace))
  other.ask(guest(0), :try_for([:dragon, :camel], pace))
  for number in 1..5 {
    for request in [Request.look, Request.who] {
      one.ask(guest(number), request)
      other.ask(guest(number), request)
    }

    expect one.read(guest(number)) == other.read(guest(number))
  }
}

// Visits are rationed, so this limits how much one address can have the others sent.
test "a visit sends another guest five lines at most, and one more each for `fill` and `say`" (
  requests: List<Request>,
) {
  var fair = Fair(1, numbered(11))
  fair.line_up(numbered(each(0, 3, 4, 10)))
  fair.heard = Map()
  fair.hall.join("eve")
  for _ in 0..6 {
    for request in requests { fair.ask("eve", request) }
  }

  fair.hall.leave("eve")
  fair.catch_up()
  limit = 5
    + Int(requests.any(request => request is :fill(_)))
    + Int(requests.any(request => request is :say(_)))
  for number in 0..11 { expect fair.read(guest(number)).lines().size <= limit }
}

const replay = "Nobody got a seat, so nobody is out.\n"
const warning = "If nobody gets a seat next round, the game is called off.\n"
const next_round = "The next round starts in 15 seconds.\n"
const called_off = "Nobody got a seat for 4 rounds running, so the game is called off.\n"
const no_winner = "Nobody wins this game. Type `ready` to play the next one.\n"

// A game of four has just started, and wes only watches. Some deals leave a player no way to miss,
// or to get a seat, but this seed's allow all that the tests below ask.
fn fair_in_round_one() -> Fair {
  var fair = Fair(2, ["wes"] + four)
  fair.line_up(four)
  fair.wait(30s)
  fair
}

// Finds a list that would get this player just that seat, or none, by trying each on a copy.
fn Fair.foresee(self, name: Name, seat: Animal?) -> Request? {
  var trial = copy (try @game().round)
  place = try trial.place_of(name)
  for animal in copy trial.animals {
    for pace in Pace.all {
      trial.choose(name, [animal], pace) catch _ { panic("refused") }
      ending = trial.stop_music()
      is_in_reach = ending.claimants[place].distance(animal) <= carousel.reach
      if seat == if is_in_reach { some(animal) } else { none } { return :try_for([animal], pace) }
    }
  }

  none
}

// Everyone who is still in lists only an animal that's out of reach. Each guest then has to hear
// the usual story, followed by just these lines. A break is waited out first.
fn Fair.all_miss(edit self, ending: Str) {
  if @game().round is none { @wait(15s) }
  players = copy @game().still_in
  @heard = Map()
  for name in players {
    @ask(name, @foresee(name, none) else panic("{name} can't miss"))
  }

  for name in copy @hall.guests {
    heard = @read(name).replace("{screen.ballot()}\n", "")
    expect heard.count("*** The music stops") == 1 and heard.count("can't reach") == players.size
    expect heard.ends_with(" steps).\n{ending}")
  }
}

fn Fair.miss_three_rounds(edit self) {
  for _ in 0..2 { @all_miss("{replay}{next_round}") }
  @all_miss("{replay}{warning}{next_round}")
}

test "the third seatless round in a row brings a warning, and the fourth calls the game off" {
  var fair = fair_in_round_one()
  fair.miss_three_rounds()
  fair.all_miss("{called_off}{no_winner}")
  fair.wait(1h)
  expect fair.hall.game is none and fair.heard.is_empty()
}

test "a round in which somebody gets a seat sets the count of seatless rounds back" {
  var fair = fair_in_round_one()
  fair.miss_three_rounds()
  fair.wait(15s)
  for place, name in four {
    fair.ask(name, fair.foresee(name, Animal.all[..3].get(place)) else panic("no such list"))
  }

  expect fair.read("wes").ends_with("\nOut: dee.\n{next_round}")
  fair.miss_three_rounds()
  expect fair.game().round_number == 7
  fair.all_miss("{called_off}{no_winner}")
}

test "leaving doesn't set the count of seatless rounds back" {
  var fair = fair_in_round_one()
  fair.all_miss("{replay}{next_round}")
  fair.all_miss("{replay}{next_round}")
  fair.hall.leave("dee")
  fair.all_miss("{replay}{warning}{next_round}")
  fair.all_miss("{called_off}{no_winner}")
}

test "a round with no lists puts everyone out, even after the warning" {
  var fair = fair_in_round_one()
  fair.miss_three_rounds()
  fair.wait(15s)
  names = fair.game().round?.walkers.map(walker => walker.name) else []
  expect names.sorted() == four
  fair.wait(60s)
  expect fair.read("wes").ends_with(" just keeps walking.\nOut: {names.join(", ")}.\n{no_winner}")
}

test "someone who is left alone wins, even after the warning" {
  var fair = fair_in_round_one()
  fair.miss_three_rounds()
  fair.wait(each(0s, 15s))
  for name in four[1..] { fair.hall.leave(name) }
  fair.catch_up()
  expect fair.read("wes").contains("dee leaves.\nann wins the game!")
}

test "those in line play once a game is called off, and their count starts from nothing" {
  var fair = fair_in_round_one()
  latecomers: List<Name> = ["eve", "fay", "gus", "hal"]
  fair.let_in(latecomers)
  fair.line_up(latecomers)
  fair.miss_three_rounds()
  fair.all_miss("{called_off}{no_winner}The game starts in 30 seconds. Type `ready` to be in it.\n")

  fair.wait(29s)
  expect fair.hall.game is none
  fair.wait(1s)
  expect fair.game().players == ["eve", "fay", "gus", "hal"]
  fair.miss_three_rounds()
}

const hint = "Type `fill` to have computers take the empty places.\n"

test "the first three to get in line are each told about `fill`, once" {
  var fair = Fair(1, four + ["wes"])
  for place, name in four {
    for _ in 0..2 { fair.ask(name, :ready) }
    for other in four + ["wes"] {
      expect fair.read(other).count(hint) == Int(other == name and place < 3)
    }
  }
}

test "whoever is in line, `look` counts them, and offers just the commands that would be accepted" {
  ready = each(0..4)
  var fair = Fair(1, numbered(4))
  fair.line_up(numbered(ready))
  name = guest(each(0..4))
  (word, request) = each(("`ready`", Request.ready), ("`fill`", Request.fill(4)))
  advice = fair.look(name)
  fair.ask(name, request)
  expect advice.contains(word) == not fair.read(name).starts_with("!")
  expect advice.contains("has {ready} so far.")
}

fn asked_for(size: Int) -> Text {
  "You ask for a game of {size}, with computers in the empty places.\n"
}

test "computers bring a game up to the largest size that its people last asked for" {
  var fair = Fair(1, four)
  fair.ask("ann", :fill(9))
  ready = "ann is ready for the next game (1 in line, 4 needed).\n"
  starts = "The game starts in 30 seconds. Type `ready` to be in it.\n"
  expect fair.read("ann") == "{ready}{asked_for(9)}{starts}"
  for name in four[1..] {
    expect fair.read(name) == "{ready}ann asks for computer players.\n{starts}"
  }

  fair.ask("ann", :fill(5))
  expect fair.read("ann") == asked_for(5) and fair.heard.is_empty()
  fair.ask("bob", :fill(6))
  _ = fair.read("cy")
  fair.ask("cy", :ready)
  expect fair.read("cy") == "cy is ready for the next game (3 in line, 4 needed).\n"

  fair.wait(29s)
  expect fair.hall.game is none
  fair.wait(1s)
  expect fair.game().players == ["ann", "bob", "cy", "bot-ada", "bot-ben", "bot-col"]
  expect fair.game().animals.size == 5
  watched = fair.read("dee")
  expect watched.contains("=== Round 1 ===") and not watched.contains("clue")
}

test "`fill` keeps my place in line, and a later `ready` keeps my request" {
  var fair = Fair(1, four)
  fair.line_up(four[..2])
  fair.heard = Map()
  fair.ask("ann", :fill(5))
  expect fair.read("ann").starts_with(asked_for(5))
  expect fair.read("bob").starts_with("ann asks for computer players.\n")
  fair.ask("ann", :ready)
  expect fair.read("ann") == "! You're already in line.\n"
  fair.wait(30s)
  expect fair.game().players == ["ann", "bob", "bot-ada", "bot-ben", "bot-col"]
}

test "a request lapses when its guest leaves" {
  var fair = Fair(1, four[..3])
  fair.ask("bob", :ready)
  fair.ask("ann", :fill(4))
  fair.wait(10s)
  fair.hall.leave("ann")
  fair.catch_up()
  for name in four[1..3] {
    expect fair.read(name).ends_with("ann leaves.\nThe game is on hold for want of players.\n")
  }

  fair.let_in(["ann"])
  fair.line_up(["ann"])
  expect fair.read("ann").ends_with("(2 in line, 4 needed).\n{hint}")
  fair.wait(1h)
  expect fair.hall.game is none and fair.hall.deadline is none
}

test "people in line come before computers, and the eleventh's request waits with them" {
  var fair = fair_in_round_one()
  for number in 0..11 {
    fair.hall.join(guest(number))
    fair.ask(guest(number), match number {
      0 => :fill(10)
      10 => :fill(5)
      else => :ready
    })
  }

  for name in four { expect not fair.read(name).contains("guest") }
  fair.wait(60s)
  expect fair.game().players == numbered(10)
  fair.wait(60s)
  fair.wait(30s)
  expect fair.game().players == ["guest10", "bot-ada", "bot-ben", "bot-col", "bot-dot"]
}

test "asking for a small game keeps nobody out of it" {
  var fair = Fair(1, numbered(6))
  fair.line_up(numbered(5))
  fair.ask(guest(5), :fill(4))
  expect fair.game().players == numbered(6)
}

const computers_win = "The computers win the game! Type `ready` to play the next one.\n"

test "computers beat someone who lists nothing, unless none of them gets a seat" {
  var riders_seen = Set<Int>(), winners = Set<Text>()

  // Three computers hardly ever all miss, but they do with the last of these seeds.
  for seed in List.filled_by(400, seed => seed) + [1_306_902] {
    var fair = Fair(seed, ["ann"])
    fair.ask("ann", :fill(4))
    ending = (fair.game().round else panic("no round")).stop_music()
    riders = ending.seated()
    riders_seen.add(riders.size)
    _ = fair.read("ann")
    fair.wait(59s)
    expect fair.heard.is_empty()
    fair.wait(1s)
    heard = fair.read("ann")
    if riders.is_empty() {
      expect heard.ends_with("ann just keeps walking.\n{replay}{next_round}")
      fair.wait(15s)
      expect fair.game().still_in.size == 4 and fair.game().seatless_rounds == 1
      continue
    }

    var outcome: Text = computers_win
    if riders is [winner] {
      outcome = "{winner} wins the game! Type `ready` to play the next one.\n"
      winners.add(winner)
    }

    expect heard.ends_with("\nOut: {ending.standing().join(", ")}.\n{outcome}")
    fair.ask("ann", :who)
    expect fair.read("ann") == "Here: ann.\n"
    fair.wait(1h)
    expect fair.heard.is_empty()
  }

  expect riders_seen == Set.of([0, 1, 2, 3]) and winners.has("bot-ben")
}

// Ann and bob have played round 1 of a game of six, and it put out only bob and bot-ada.
fn fair_with_bob_out() -> Fair {
  for seed in 0..1000 {
    var fair = Fair(seed, ["ann", "bob"])
    fair.ask("ann", :fill(6))
    fair.ask("bob", :ready)
    fair.ask("ann", :try_for([:bear, :camel, :dragon], :steady))
    fair.ask("bob", :try_for([:frog], :steady))
    if fair.hall.game?.still_in == ["ann", "bot-ben", "bot-col", "bot-dot"] { return fair }
  }

  panic("no seed gives such a round")
}

test "only people vote, and the computers win as soon as the last person in leaves" {
  var fair = fair_with_bob_out()
  expect fair.read("bob").contains("vote tango") and not fair.read("ann").contains("vote")
  expect fair.heard.is_empty()
  fair.ask("bob", :vote(:galop))
  fair.wait(15s)
  expect fair.read("bob").contains("1 vote.\n\n=== Round 2 ===\nThe organ plays a wild galop")
  expect fair.game().animals.size == 3

  fair.ask("bob", :who)
  expect fair.read("bob")
    == "Here: ann (playing), bob (out), bot-ada (out), bot-ben (playing), "
      + "bot-col (playing), bot-dot (playing).\n"

  fair.hall.leave("ann")
  fair.catch_up()
  expect fair.read("bob") == "ann leaves.\n{computers_win}"
}

test "someone who is out can ask for the next game, which starts once the computers have won" {
  var fair = fair_with_bob_out()
  fair.heard = Map()
  fair.ask("bob", :fill(5))
  expect fair.read("ann") == ""
  _ = fair.read("bob")
  fair.hall.leave("ann")
  fair.catch_up()
  expect fair.read("bob").starts_with("ann leaves.\n{computers_win}\n=== Round 1 ===")
  expect fair.game().still_in == ["bob", "bot-ada", "bot-ben", "bot-col", "bot-dot"]
}

test "a request lapses when its game starts" {
  var fair = Fair(1, ["ann"])
  fair.ask("ann", :fill(10))
  fair.wait(60s)
  fair.ask("ann", :ready)
  expect fair.hall.game is none and fair.read("ann").ends_with(hint)
}

test "a computer keeps its list when somebody leaves" (seed: Int) {
  var fair = Fair(seed, ["ann", "bob"])
  for name in four[..2] { fair.ask(name, :fill(4)) }
  hand = fair.game().round?.hand_of("bot-ada") else panic("bot-ada has no hand")
  fair.hall.leave("bob")
  fair.catch_up()
  expect fair.game().round?.hand_of("bot-ada") == hand
}

const too_soon = "! Wait a moment before you say more.\n"

test "a guest may speak two seconds after they were last heard, and no sooner" {
  var fair = Fair(1, ["ann", "bob"])
  fair.ask("ann", :say("one"))
  for time in [0s, 1s, 999ms] {
    fair.wait(time)
    fair.ask("ann", :say("two"))
  }

  fair.ask("bob", :say("three"))
  fair.wait(1ms)
  for _ in 0..2 { fair.ask("ann", :say("four")) }
  expect fair.read("bob") == "ann says: one\nbob says: three\nann says: four\n"
  expect fair.read("ann")
    == "ann says: one\n{too_soon.repeat(3)}bob says: three\nann says: four\n{too_soon}"
}

test "a newcomer doesn't inherit the wait of the last guest with that name" {
  var fair = Fair(1, ["ann", "bob"])
  fair.ask("ann", :say("bye"))
  fair.hall.leave("ann")
  fair.hall.join("ann")
  fair.ask("ann", :say("hi"))
  expect fair.read("bob") == "ann says: bye\nann leaves.\nann arrives.\nann says: hi\n"
}

test "those who are still in don't hear someone who is out or watching, until the game ends" {
  var fair = fair_with_bob_out()
  fair.hall.join("wes")
  fair.wait(each(0s, 15s))
  fair.heard = Map()
  names: List<Name> = ["ann", "bob", "wes"]
  for name in names { fair.ask(name, :say("hi")) }
  unheard = "Those still in the game can't hear you.\n"
  expect fair.read("ann") == "ann says: hi\n"
  expect fair.read("bob") == "ann says: hi\nbob says: hi\n{unheard}wes says: hi\n"
  expect fair.read("wes") == "ann says: hi\nbob says: hi\nwes says: hi\n{unheard}"
  expect fair.heard.is_empty()

  while fair.hall.game is not none { fair.wait(60s) }
  fair.ask("wes", :say("Well played!"))
  for name in names {
    expect fair.read(name).ends_with("next one.\nwes says: Well played!\n")
  }
}

type GuestNumber = Int where 0 <= it < 12
type Seconds = Int where 0 <= it <= 60
type Event = come_or_go(GuestNumber) | ask(GuestNumber, Request) | all_choose | wait(Seconds)

fn Fair.apply(edit self, event: Event) {
  match event {
    :come_or_go(number) if @hall.guests.has(guest(number)) => @hall.leave(guest(number))
    :come_or_go(number) => @hall.join(guest(number)) catch _ { panic("couldn't join") }
    :ask(number, request) => if @hall.guests.has(guest(number)) { @ask(guest(number), request) }
    :all_choose => {
      playing = copy (@hall.game?.round else return)
      for walker in playing.walkers.filter(walker => not is_computer(walker.name)) {
        choices = @dice.open.sample(playing.animals, playing.max_choices())
        @ask(walker.name, :try_for(choices, :steady))
      }
    }
    :wait(seconds) => @now += Duration.from_seconds(seconds)
  }

  @catch_up()
}

test "whatever guests do, the hall never gets stuck" (
  seed: Int,
  ready: GuestNumber,
  events: List<Event>,
) {
  var fair = Fair(seed, numbered(11))
  fair.line_up(numbered(ready))
  for event in events {
    fair.apply(event)
    expect fair.hall.line.all(entrant => fair.hall.guests.has(entrant.name))
    if fair.hall.game is some(current) {
      expect current.players.all(name => is_computer(name) or fair.hall.guests.has(name))
      expect Set.of(current.players).size == current.players.size
      expect not current.still_in.any(name => fair.hall.is_in_line(name))
      expect fair.hall.deadline is some(time) and fair.now < time <= fair.now + 60s
    }
  }

  // If they all fall silent, this game ends, and so does any that they were in line for.
  // Computers may miss, and add three replays with their breaks to each of two games.
  has_fill = events.any(event => event is :ask(_, :fill(_)))
  for _ in 0..if has_fill { 10 + 2 * 6 } else { 10 } { fair.wait(60s) }
  expect fair.hall.game is none and fair.hall.line.size < 4
  expect fair.hall.line.all(entrant => entrant.game_size is none)
}

test "whatever else guests do, the hall runs just as it would if nobody talked" (
  seed: Int,
  ready: GuestNumber,
  steps: List<(Event, GuestNumber, Speech)>,
) {
  var quiet = Fair(seed, numbered(11))
  quiet.line_up(numbered(ready))
  var noisy = copy quiet
  for (event, speaker, speech) in steps {
    if event is not :ask(_, :say(_)) { quiet.apply(event) }
    noisy.apply(event)
    noisy.apply(:ask(speaker, :say(speech)))
    expect noisy.hall.line == quiet.hall.line and noisy.hall.deadline == quiet.hall.deadline
    expect noisy.hall.game?.still_in == quiet.hall.game?.still_in
    expect noisy.hall.game?.round == quiet.hall.game?.round
    for tune in Tune.all {
      expect noisy.hall.game?.votes_for(tune) == quiet.hall.game?.votes_for(tune)
    }
  }
}
