// Why a document that's needed stays so when an earlier one or the order record is left out, or
// the list is put in another order, and why a lean list is enough.
part of sufficiency

// Whether the documents that need a link come after all the others. That doesn't matter beside an
// order record, which is a link that pruning always keeps.
pub spec fn are_ranked(goal: Goal, documents: [Document]) -> Bool {
  (names_record(documents) and records_link(goal, documents)) or every later in 0..documents.size {
    every earlier in 0..later {
      if belonging.needs_link(goal.dispute.payment, documents[earlier]) {
        belonging.needs_link(goal.dispute.payment, documents[later])
      }
    }
  }
}

// A document that was needed still is when an earlier one goes, which is why one pass is enough.
pub proof fn stays_needed(goal: Goal, documents: [Document], gone: Int, tried: Int) {
  require 0 <= gone < tried < documents.size
  require are_ranked(goal, documents), has_link(goal, documents)
  require is_needed(goal, documents, tried)
  claim is_needed(goal, documents.without(gone), tried - 1)

  backing.leaving_out(
    goal.dispute,
    goal.sale,
    documents.without(tried),
    gone,
    goal.requires,
    goal.split,
  )

  // If it's the only link, the ranking says that the one that goes isn't what needs it.
  if documents[tried].details is not :order(_) and not has_link(goal, documents.without(tried)) {
    prove goal.links.is_link(goal.dispute.payment, documents[tried])
    prove not belonging.needs_link(goal.dispute.payment, documents[gone])
  }
}

// While the order record was there, no other document was kept as a link. So all are still needed.
pub proof fn stays_lean(goal: Goal, documents: [Document], gone: Int, theirs: TheirParcels) {
  require 0 <= gone < documents.size, documents[gone].details is :order(_)
  require is_lean(goal, documents, theirs), records_link(goal, documents)

  spec rest = documents.without(gone)
  claim addresses.are_consistent(rest)
  claim has_no_spare(goal, rest, theirs)

  record_has_no_address(documents, gone)
  stay_vital(goal, documents, gone, rest.size, theirs)
}

// The same as `has_no_spare`, of the first few documents, so that it can be proved by induction.
spec fn are_vital(goal: Goal, documents: [Document], count: Int, theirs: TheirParcels) -> Bool {
  every at in 0..count { is_vital(goal, documents, at, theirs) }
}

proof fn stay_vital(
  goal: Goal,
  documents: [Document],
  gone: Int,
  count: Int,
  theirs: TheirParcels,
) {
  require 0 <= gone < documents.size,
    documents[gone].details is :order(_),
    0 <= count < documents.size
  require has_no_spare(goal, documents, theirs),
    goal.links.is_link(goal.dispute.payment, documents[gone])

  spec rest = documents.without(gone)
  claim are_vital(goal, rest, count, theirs)

  if count > 0 {
    at = count - 1
    stay_vital(goal, documents, gone, at, theirs)
    was_at = if at < gone { at } else { at + 1 }
    record_at = if at < gone { gone - 1 } else { gone }
    others = documents.without(was_at)
    prove is_vital(goal, documents, was_at, theirs)
    prove rest[at] == documents[was_at] and others[record_at] == documents[gone]
    prove others.without(record_at) == rest.without(at)
    backing.leaving_out(goal.dispute, goal.sale, others, record_at, goal.requires, goal.split)
    record_has_no_address(others, record_at)
  }
}

proof fn record_has_no_address(documents: [Document], at: Int) {
  require 0 <= at < documents.size, documents[at].details is :order(_)
  claim addresses.are_consistent(documents.without(at)) == addresses.are_consistent(documents)

  prove every one in documents.without(at) { documents.has(one) }
}

pub proof fn lean_in_any_order(goal: Goal, a: [Document], b: [Document], theirs: TheirParcels) {
  require is_permutation(a, b), is_lean(goal, a, theirs)
  claim is_lean(goal, b, theirs)

  order_changes_nothing(goal, a, b)
  backing.order_is_ignored(goal.dispute, goal.sale, a, b, goal.requires, goal.split)
  vital_in_any_order(goal, a, b, b.size, theirs)
}

proof fn vital_in_any_order(
  goal: Goal,
  a: [Document],
  b: [Document],
  count: Int,
  theirs: TheirParcels,
) {
  require is_permutation(a, b), has_no_spare(goal, a, theirs), 0 <= count <= b.size
  claim are_vital(goal, b, count, theirs)

  if count > 0 {
    at = count - 1
    vital_in_any_order(goal, a, b, at, theirs)
    if a.find(b[at]) is some(was_at) {
      order_changes_nothing(goal, a.without(was_at), b.without(at))
      prove is_vital(goal, b, at, theirs)
    }
  }
}

proof fn order_changes_nothing(goal: Goal, a: [Document], b: [Document]) {
  require is_permutation(a, b)
  claim has_link(goal, a) == has_link(goal, b)
  claim addresses.are_consistent(a) == addresses.are_consistent(b)
  claim if justifies(goal, b) { justifies(goal, a) }

  backing.order_is_ignored(goal.dispute, goal.sale, b, a, goal.requires, goal.split)
}

pub proof fn short_list_shows_need(goal: Goal, usable: [Document], plain: [Document]) {
  require falls_short(goal, usable, Choice { documents: plain })
  claim needs_their_parcels(goal, usable) by { unfold needs_their_parcels(goal, usable) }
}

pub proof fn lean_is_enough(
  goal: Goal,
  usable: [Document],
  list: [Document],
  theirs: TheirParcels,
) {
  require gives_split(goal, usable), is_lean(goal, list, theirs)
  require if theirs == :with_receipt { needs_their_parcels(goal, usable) }
  require not names_record(usable) or names_record(list) or holds_alone(goal, list)

  claim is_enough(goal, usable, list) by { unfold is_enough(goal, usable, list) }

  if theirs == :if_needed {
    prove has_no_spare(goal, list, :if_needed)
  } else {
    prove theirs == :with_receipt
    prove has_no_spare(goal, list, :with_receipt)
  }
}
