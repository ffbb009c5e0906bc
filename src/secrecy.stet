// Proves that nobody learns another's clue, list or pace, or the stopping beat, before the music
// stops. Nothing calls this code. Each function is given two halls that are alike to a viewer, and
// takes one step in both. They're still alike after it, and so after any number of steps.
// When Hall gets a new pub method, add a function for it here.
part of hall

// The viewer has the same mail in both, and they differ only in what's kept from the viewer, who
// may be anyone: a player, someone who is out or someone who only watches.
spec fn are_alike(one: Hall, other: Hall, viewer: Name) -> Bool {
  texts_for(viewer, one.mail) == texts_for(viewer, other.mail)
    and one.timing == other.timing
    and one.guests == other.guests
    and one.line == other.line
    and one.deadline == other.deadline
    and identical(one.last_spoke, other.last_spoke)
    and match one.game {
      some(current) => other.game is some(twin) and current.is_alike(twin, viewer)
      none => other.game is none
    }
}

// Someone who joins is also refused in both or in neither.
pub fn joining_keeps_secrets(edit one: Hall, edit other: Hall, viewer: Name, name: Name) -> Bool {
  proved require are_alike(one, other, viewer)
  claim result and are_alike(one, other, viewer)

  refusal_of_join(edit one, name) == refusal_of_join(edit other, name)
}

fn refusal_of_join(edit hall: Hall, name: Name) -> JoinRefusal? {
  hall.join(name) catch refusal { return refusal }
  none
}

pub fn leaving_keeps_secrets(edit one: Hall, edit other: Hall, viewer: Name, name: Name) {
  proved require are_alike(one, other, viewer)
  claim are_alike(one, other, viewer)

  proof {
    maps_go_by_entries()
    if one.game?.round is some(playing) and other.game?.round is some(twin) {
      round.alike_without(playing.walkers, twin.walkers, viewer, name)
    }
  }

  one.leave(name)
  other.leave(name)
}

// Anyone, including the viewer, makes the same request in both.
pub fn asking_keeps_secrets(
  edit one: Hall,
  edit other: Hall,
  viewer: Name,
  name: Name,
  request: Request,
  now: MonotonicTime,
) {
  proved require are_alike(one, other, viewer)
  claim are_alike(one, other, viewer)

  // `say`, and the two requests that read a round's secrets, are much quicker to prove apart.
  match request {
    :look => look_in_both(edit one, edit other, viewer, name, now)
    :try_for(choices, pace) =>
      list_in_both(edit one, edit other, viewer, name, Plan { choices, pace }, now)
    :say(speech) => say_in_both(edit one, edit other, viewer, name, speech, now)
    :who | :ready | :fill(_) | :vote(_) => {
      one.handle(name, request, now)
      other.handle(name, request, now)
    }
  }
}

fn look_in_both(edit one: Hall, edit other: Hall, viewer: Name, name: Name, now: MonotonicTime) {
  proved require are_alike(one, other, viewer)
  claim are_alike(one, other, viewer)

  proof rounds_agree(one, other, viewer, name)
  one.handle(name, :look, now)
  other.handle(name, :look, now)
}

fn say_in_both(
  edit one: Hall,
  edit other: Hall,
  viewer: Name,
  name: Name,
  speech: Speech,
  now: MonotonicTime,
) {
  proved require are_alike(one, other, viewer)
  claim are_alike(one, other, viewer)

  one.handle(name, :say(speech), now)
  other.handle(name, :say(speech), now)
}

fn list_in_both(
  edit one: Hall,
  edit other: Hall,
  viewer: Name,
  name: Name,
  plan: Plan,
  now: MonotonicTime,
) {
  proved require are_alike(one, other, viewer)
  claim are_alike(one, other, viewer)

  proof rounds_agree(one, other, viewer, name)
  one.handle(name, :try_for(plan.choices, plan.pace), now)
  other.handle(name, :try_for(plan.choices, plan.pace), now)
  prove one.has_chosen(name) == other.has_chosen(name)
}

pub data Plan { choices: List<Animal>, pace: Pace }

// Another player gives a different list and pace in each. The viewer can only tell whether that
// player now has a list.
pub fn listing_keeps_secrets(
  edit one: Hall,
  edit other: Hall,
  viewer: Name,
  name: Name,
  plan: Plan,
  other_plan: Plan,
  now: MonotonicTime,
) {
  proved require are_alike(one, other, viewer) and name != viewer
  claim if one.has_chosen(name) == other.has_chosen(name) { are_alike(one, other, viewer) }

  proof rounds_agree(one, other, viewer, name)
  one.handle(name, :try_for(plan.choices, plan.pace), now)
  other.handle(name, :try_for(other_plan.choices, other_plan.pace), now)
}

// The hall does whatever is due, short of stopping the music. If it deals a round, it may have
// different secret dice in each, and the viewer can only tell that from their own clue.
pub fn advancing_keeps_secrets(
  edit one: Hall,
  edit other: Hall,
  viewer: Name,
  now: MonotonicTime,
  edit dice: Dice,
  edit other_dice: Dice,
) {
  proved require are_alike(one, other, viewer) and not one.is_time_to_stop(now)
  proved require identical(dice.open, other_dice.open)
  claim if one.clue_of(viewer) == other.clue_of(viewer) { are_alike(one, other, viewer) }

  var twins = Twins { one, other, viewer, dice, other_dice }
  one.advance(now, edit dice)
  other.advance(now, edit other_dice)

  // The prover is shown the same steps one at a time, on copies.
  if twins.one.game is some(current) and not current.is_over() {
    if current.round is none and twins.one.is_past_deadline(now) { twins.start_round(now) }
    prove identical(one, twins.one) and identical(other, twins.other)
  } else {
    twins.end_game()

    // allow(lost-edit): only the `prove` below reads the result, and that check doesn't count it.
    twins.gather(now)

    // This is why what's proved of the twins holds of the real halls.
    prove identical(one, twins.one) and identical(other, twins.other)
  }
}

// Stopping the music ends a round's secrets, but the same step may end the game and deal the next.
pub fn stopping_keeps_new_secrets(
  edit one: Hall,
  edit other: Hall,
  viewer: Name,
  now: MonotonicTime,
  edit dice: Dice,
  edit other_dice: Dice,
) {
  proved require identical(one, other) and one.is_time_to_stop(now)
  proved require identical(dice.open, other_dice.open)
  claim if one.clue_of(viewer) == other.clue_of(viewer) { are_alike(one, other, viewer) }

  var stopped = copy one
  stopped.stop_music(now)
  var twins = Twins { one: stopped, other: stopped, viewer, dice, other_dice }
  one.advance(now, edit dice)
  other.advance(now, edit other_dice)
  if stopped.game?.is_over() == true {
    twins.end_game()
    twins.gather(now)
    prove identical(one, twins.one) and identical(other, twins.other)
  } else {
    prove identical(one, stopped) and identical(other, stopped)
  }
}

spec fn Hall.clue_of(self, name: Name) -> Clue? { @game?.round?.hand_of(name)?.clue }

// A claim can't make a call that edits, so this and `after_gathering` give it a step's result.
// Without them the prover has to search through both of the Twins' steps, and may not get there.
fn Hall.with_next_round(take self, now: MonotonicTime, dice: Dice) -> Hall {
  proved require @game is some(current) and current.round is none and not current.is_over()

  var rolled = dice
  @start_round(now, edit rolled)
  self
}

fn Hall.after_gathering(take self, now: MonotonicTime, dice: Dice) -> Hall {
  proved require @game is none

  var rolled = dice
  @gather(now, edit rolled)
  self
}

// Two halls, each with its own dice.
data Twins { one: Hall, other: Hall, viewer: Name, dice: Dice, other_dice: Dice }

spec fn Twins.are_alike(self) -> Bool { are_alike(@one, @other, @viewer) }
spec fn Twins.have_same_clue(self) -> Bool { @one.clue_of(@viewer) == @other.clue_of(@viewer) }

fn Twins.end_game(edit self) {
  winners = (@one.game else return).still_in
  @one.end_game(winners)
  @other.end_game(winners)
}

fn Twins.gather(edit self, now: MonotonicTime) {
  proved require @are_alike() and identical(@dice.open, @other_dice.open) and @one.game is none
  claim if @have_same_clue() { @are_alike() }
  claim identical(@one, (old @one).after_gathering(now, old @dice))
  claim identical(@other, (old @other).after_gathering(now, old @other_dice))

  prove @one.is_time_to_start(now) == @other.is_time_to_start(now)
  prove identical(@one.line, @other.line)
  @one.gather(now, edit @dice)
  @other.gather(now, edit @other_dice)
  prove (@one.game is none) == (@other.game is none) and @one.deadline == @other.deadline
  prove @one.game?.players == @other.game?.players
  prove if @one.game is some(current) and @other.game is some(twin) and @have_same_clue() {
    current.is_dealt_like(twin, @viewer)
  }

  proof new_rounds_agree(@one.game, @other.game, @viewer)
}

fn Twins.start_round(edit self, now: MonotonicTime) {
  proved require @are_alike() and identical(@dice.open, @other_dice.open)
  proved require @one.game is some(current) and current.round is none and not current.is_over()
  claim if @have_same_clue() { @are_alike() }
  claim identical(@one, (old @one).with_next_round(now, old @dice))
  claim identical(@other, (old @other).with_next_round(now, old @other_dice))

  prove identical(@one.game, @other.game)
  @one.start_round(now, edit @dice)
  @other.start_round(now, edit @other_dice)
  prove @one.game is not none and @other.game is not none and @one.deadline == @other.deadline
  prove if @one.game is some(current) and @other.game is some(twin) and @have_same_clue() {
    current.is_dealt_like(twin, @viewer)
  }

  proof new_rounds_agree(@one.game, @other.game, @viewer)
}

proof fn new_rounds_agree(one: Game?, other: Game?, viewer: Name) {
  claim if one is some(current) and other is some(twin) and current.is_dealt_like(twin, viewer) {
    current.is_alike(twin, viewer)
  }

  claim if one?.round is some(playing)
      and other?.round is some(twin)
      and playing.is_dealt_like(twin, viewer) {
    playing.picture() == twin.picture()
      and screen.chart(playing, viewer) == screen.chart(twin, viewer)
  }

  if one?.round is some(playing)
      and other?.round is some(twin)
      and playing.is_dealt_like(twin, viewer) {
    // In a new round, the viewer's whole hand is their clue.
    round.like_deals_are_alike(playing, twin, viewer)
    round.alike_rounds_agree(playing, twin, viewer, viewer)
  }
}

proof fn rounds_agree(one: Hall, other: Hall, viewer: Name, name: Name) {
  require are_alike(one, other, viewer)
  claim one.has_chosen(name) == other.has_chosen(name)
  claim if one.game?.round is some(playing) and other.game?.round is some(twin) {
    playing.picture() == twin.picture()
      and playing.place_of(name) == twin.place_of(name)
      and playing.hand_of(viewer) == twin.hand_of(viewer)
  }

  if one.game?.round is some(playing) and other.game?.round is some(twin) {
    round.alike_rounds_agree(playing, twin, viewer, name)
  }
}
