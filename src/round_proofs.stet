// What only proofs need of a round. It says which parts are kept from a viewer, for the proofs in
// secrecy.stet.
part of round

// Whether two rounds differ only in the stopping beat and in hands that aren't the viewer's.
pub spec fn Round.is_alike(self, other: Round, viewer: Name) -> Bool {
  @carousel == other.carousel
    and @animals == other.animals
    and walk_alike(@walkers, other.walkers, viewer)
}

pub spec fn walk_alike(ones: [Walker], others: [Walker], viewer: Name) -> Bool {
  ones.size == others.size and every place, one in ones { one.is_alike(others[place], viewer) }
}

// Everyone is told who has a list, but not what's on it.
spec fn Walker.is_alike(self, other: Walker, viewer: Name) -> Bool {
  @name == other.name
    and @start == other.start
    and @hand.choices.is_empty() == other.hand.choices.is_empty()
    and (@name != viewer or @hand == other.hand)
}

pub proof fn alike_rounds_agree(one: Round, other: Round, viewer: Name, name: Name) {
  require one.is_alike(other, viewer)
  claim one.picture() == other.picture() and one.hand_of(viewer) == other.hand_of(viewer)
  claim one.place_of(name) == other.place_of(name)
  claim one.has_chosen(name) == other.has_chosen(name)
}

pub proof fn alike_without(ones: [Walker], others: [Walker], viewer: Name, name: Name) {
  require walk_alike(ones, others, viewer)
  claim walk_alike(
    ones.filter(walker => walker.name != name),
    others.filter(walker => walker.name != name),
    viewer,
  )

  if ones.size > 0 {
    alike_without(ones[..ones.size - 1], others[..ones.size - 1], viewer, name)
  }
}

// What `deal` will show everyone, given its open dice. Only proofs call this.
pub fn layout_from(open: Rng, tune: Tune, players: [PlayerName]) -> Layout {
  var rng = open
  lay_out(edit rng, tune, players)
}

pub fn Round.layout(self) -> Layout { Layout { carousel: @carousel, spots: @picture().spots } }

// Whether no person has picked a list or a pace yet, and each computer has a full list.
pub spec fn Round.is_fresh(self) -> Bool {
  every walker in @walkers {
    if is_computer(walker.name) {
      walker.hand.choices.size == @max_choices()
    } else {
      walker.hand.choices.is_empty() and walker.hand.pace == :steady
    }
  }
}

// Whether two new rounds are laid out the same, and give the viewer the same clue or none.
pub spec fn Round.is_dealt_like(self, other: Round, viewer: Name) -> Bool {
  @is_fresh()
    and other.is_fresh()
    and @animals == other.animals
    and @layout() == other.layout()
    and @hand_of(viewer)?.clue == other.hand_of(viewer)?.clue
}

pub proof fn like_deals_are_alike(one: Round, other: Round, viewer: Name) {
  require one.is_dealt_like(other, viewer)
  claim one.is_alike(other, viewer)
}

// Everyone sees what the open dice decide, so the stopping beat mustn't depend on those.
pub fn stop_ignores_open_dice(
  edit dice: Dice,
  edit other_dice: Dice,
  tune: Tune,
  players: [PlayerName],
  animals: [Animal],
) -> Bool {
  proved require players.all_distinct(name => name) and identical(dice.secret, other_dice.secret)
  claim result

  deal(edit dice, tune, players, animals).stop == deal(edit other_dice, tune, players, animals).stop
}
