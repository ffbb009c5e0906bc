// Proves that nobody learns another's clue, list or pace, or the stopping beat, before the music
// stops. Nothing calls this code. Each function is given two halls that are alike to a viewer, and
// takes one step in both. They're still alike after it, and so after any number of steps.
// When Hall gets a new pub method, add a function for it here.
part of hall

// The viewer has the same mail in both, and they differ only in what's kept from the viewer, who
// may be anyone: a player, someone who is out or someone who only watches.
spec fn are_alike(one: Hall, other: Hall, viewer: Name) -> Bool {
  texts_for(viewer, one.mail) == texts_for(viewer, other.mail)
    and one.timing == other.timing
    and one.guests == other.guests
    and one.line == other.line
    and one.deadline == other.deadline
    and match one.game {
      some(current) => other.game is some(twin) and current.is_alike(twin, viewer)
      none => other.game is none
    }
}

// Someone who joins is also refused in both or in neither.
pub fn joining_keeps_secrets(edit one: Hall, edit other: Hall, viewer: Name, name: Name) -> Bool {
  proved require are_alike(one, other, viewer)
  claim result and are_alike(one, other, viewer)

  refusal_of_join(edit one, name) == refusal_of_join(edit other, name)
}

fn refusal_of_join(edit hall: Hall, name: Name) -> JoinRefusal? {
  hall.join(name) catch refusal { return refusal }
  none
}

pub fn leaving_keeps_secrets(edit one: Hall, edit other: Hall, viewer: Name, name: Name) {
  proved require are_alike(one, other, viewer)
  claim are_alike(one, other, viewer)

  proof {
    if one.game?.round is some(playing) and other.game?.round is some(twin) {
      round.alike_without(playing.walkers, twin.walkers, viewer, name)
    }
  }

  one.leave(name)
  other.leave(name)
}

// Anyone, including the viewer, makes the same request in both.
pub fn asking_keeps_secrets(
  edit one: Hall,
  edit other: Hall,
  viewer: Name,
  name: Name,
  request: Request,
  now: MonotonicTime,
) {
  proved require are_alike(one, other, viewer)
  claim are_alike(one, other, viewer)

  // The two requests that read a round's secrets have proofs of their own, which is much quicker.
  match request {
    :look => look_in_both(edit one, edit other, viewer, name, now)
    :try_for(choices, pace) =>
      list_in_both(edit one, edit other, viewer, name, Plan { choices, pace }, now)
    :who | :ready | :vote(_) => {
      one.handle(name, request, now)
      other.handle(name, request, now)
    }
  }
}

fn look_in_both(edit one: Hall, edit other: Hall, viewer: Name, name: Name, now: MonotonicTime) {
  proved require are_alike(one, other, viewer)
  claim are_alike(one, other, viewer)

  proof rounds_agree(one, other, viewer, name)
  one.handle(name, :look, now)
  other.handle(name, :look, now)
  prove texts_for(viewer, one.mail) == texts_for(viewer, other.mail) by { cases name == viewer }
}

fn list_in_both(
  edit one: Hall,
  edit other: Hall,
  viewer: Name,
  name: Name,
  plan: Plan,
  now: MonotonicTime,
) {
  proved require are_alike(one, other, viewer)
  claim are_alike(one, other, viewer)

  proof rounds_agree(one, other, viewer, name)
  one.handle(name, :try_for(plan.choices, plan.pace), now)
  other.handle(name, :try_for(plan.choices, plan.pace), now)
  prove one.has_chosen(name) == other.has_chosen(name)
}

pub data Plan { choices: List<Animal>, pace: Pace }

// Another player gives a different list and pace in each. The viewer can only tell whether that
// player now has a list.
pub fn listing_keeps_secrets(
  edit one: Hall,
  edit other: Hall,
  viewer: Name,
  name: Name,
  plan: Plan,
  other_plan: Plan,
  now: MonotonicTime,
) {
  proved require are_alike(one, other, viewer) and name != viewer
  claim if one.has_chosen(name) == other.has_chosen(name) { are_alike(one, other, viewer) }

  proof rounds_agree(one, other, viewer, name)
  one.handle(name, :try_for(plan.choices, plan.pace), now)
  other.handle(name, :try_for(other_plan.choices, other_plan.pace), now)
}

proof fn rounds_agree(one: Hall, other: Hall, viewer: Name, name: Name) {
  require are_alike(one, other, viewer)
  claim one.has_chosen(name) == other.has_chosen(name)
  claim if one.game?.round is some(playing) and other.game?.round is some(twin) {
    playing.picture() == twin.picture()
      and playing.place_of(name) == twin.place_of(name)
      and playing.hand_of(viewer) == twin.hand_of(viewer)
  }

  if one.game?.round is some(playing) and other.game?.round is some(twin) {
    round.alike_rounds_agree(playing, twin, viewer, name)
  }
}
