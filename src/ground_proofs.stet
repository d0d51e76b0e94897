// Proofs of what holds at every ground. Nothing here runs.
part of ground

// Whatever has happened at a ground, no identity names two records, on one device or on two.
pub proof fn one_record_per_identity(
  at: Ground,
  here: Int,
  there: Int,
  one: Record,
  other: Record,
) {
  require at.has_saved(here, one) and at.has_saved(there, other) and one.id == other.id

  claim one == other
}

// Whatever has happened at a ground, any two nodes that are up are one exchange each way from
// showing the same card.
pub fn any_two_can_catch_up(at: Ground, here: Address, there: Address) -> ProofOnly<Bool> {
  claim result

  some(one) = at.devices[here].node else return proof_only(true)
  some(other) = at.devices[there].node else return proof_only(true)

  // The two books agree, since they hold only saved records, and those match their authors' disks.
  prove every _, record in one.book.records { at.has_saved(here, record) }
  prove every _, record in other.book.records { at.has_saved(there, record) }
  node.catching_up_gives_one_card(one, other)
}
