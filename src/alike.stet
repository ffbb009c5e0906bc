// Says which parts of a round are kept from a viewer, for the proofs in secrecy.stet.
part of round

// Whether two rounds differ only in the stopping beat and in hands that aren't the viewer's.
pub spec fn Round.is_alike(self, other: Round, viewer: Name) -> Bool {
  @carousel == other.carousel
    and @animals == other.animals
    and walk_alike(@walkers, other.walkers, viewer)
}

pub spec fn walk_alike(ones: [Walker], others: [Walker], viewer: Name) -> Bool {
  ones.size == others.size and every place, one in ones { one.is_alike(others[place], viewer) }
}

// Everyone is told who has a list, but not what's on it.
spec fn Walker.is_alike(self, other: Walker, viewer: Name) -> Bool {
  @name == other.name
    and @start == other.start
    and @hand.choices.is_empty() == other.hand.choices.is_empty()
    and (@name != viewer or @hand == other.hand)
}

pub proof fn alike_rounds_agree(one: Round, other: Round, viewer: Name, name: Name) {
  require one.is_alike(other, viewer)
  claim one.picture() == other.picture() and one.hand_of(viewer) == other.hand_of(viewer)
  claim one.place_of(name) == other.place_of(name)
  claim one.has_chosen(name) == other.has_chosen(name)
}

pub proof fn alike_without(ones: [Walker], others: [Walker], viewer: Name, name: Name) {
  require walk_alike(ones, others, viewer)
  claim walk_alike(
    ones.filter(walker => walker.name != name),
    others.filter(walker => walker.name != name),
    viewer,
  )

  if ones.size > 0 {
    alike_without(ones[..ones.size - 1], others[..ones.size - 1], viewer, name)
  }
}
