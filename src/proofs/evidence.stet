// Why pruning leaves no document to spare, and none without a purpose.
part of evidence

// Whether the documents that need a link come after all the others. That doesn't matter beside an
// order record, which is a link that pruning always keeps.
spec fn are_ranked(dispute: Dispute, links: Links, documents: [Document]) -> Bool {
  (names_record(documents) and records_link(dispute, links, documents))
    or every later in 0..documents.size {
      every earlier in 0..later {
        if belonging.needs_link(dispute.payment, documents[earlier]) {
          belonging.needs_link(dispute.payment, documents[later])
        }
      }
    }
}

// A document that was needed still is when an earlier one goes, which is why one pass is enough.
proof fn stays_needed(
  dispute: Dispute,
  sale: Sale,
  links: Links,
  documents: [Document],
  gone: Int,
  tried: Int,
  requires: [Requirement],
  split: Split,
) {
  require 0 <= gone < tried < documents.size
  require are_ranked(dispute, links, documents), has_link(dispute, links, documents)
  require is_needed(dispute, sale, links, documents, tried, requires, split)
  claim is_needed(dispute, sale, links, documents.without(gone), tried - 1, requires, split)

  backing.leaving_out(dispute, sale, documents.without(tried), gone, requires, split)

  // If it's the only link, the ranking says that the one that goes isn't what needs it.
  if documents[tried].details is not :order(_)
      and not has_link(dispute, links, documents.without(tried)) {
    prove links.is_link(dispute.payment, documents[tried])
    prove not belonging.needs_link(dispute.payment, documents[gone])
  }
}

spec fn vouches(receipt: Document, doors: Set<Text>) -> Bool {
  addresses.on_receipt(receipt) is some(door) and doors.has(door)
}

// Whether the documents give the split by themselves, with none to spare.
spec fn is_lean(
  dispute: Dispute,
  sale: Sale,
  links: Links,
  documents: [Document],
  requires: [Requirement],
  split: Split,
) -> Bool {
  backing.is_best(dispute, sale, documents, requires, split)
    and stand_alone(dispute, links, documents)
    and has_no_spare(dispute, sale, links, documents, requires, split)
}

// Whether the document bears on the amounts, gives an address, or is the order record.
spec fn has_own_purpose(
  dispute: Dispute,
  sale: Sale,
  document: Document,
  requires: [Requirement],
  doors: Set<Text>,
) -> Bool {
  not backing.is_idle(dispute, document, requires)
    or is_others_parcel(dispute, sale, document, requires)
    or vouches(document, doors)
    or document.details is :order(_)
}

proof fn needed_has_purpose(
  dispute: Dispute,
  sale: Sale,
  links: Links,
  documents: [Document],
  at: Int,
  requires: [Requirement],
  split: Split,
) {
  require 0 <= at < documents.size, backing.justifies(dispute, sale, documents, requires, split)
  require has_link(dispute, links, documents), records_link(dispute, links, documents)
  claim if is_needed(dispute, sale, links, documents, at, requires, split) {
    not backing.is_idle(dispute, documents[at], requires)
      or documents[at].details is :order(_)
      or (not names_record(documents) and is_only_link(dispute, links, documents, at))
  }

  backing.leaving_out(dispute, sale, documents, at, requires, split)
}

// While the order record was there, no other document was kept as a link. So all are still needed.
proof fn stays_lean(
  dispute: Dispute,
  sale: Sale,
  links: Links,
  documents: [Document],
  gone: Int,
  requires: [Requirement],
  split: Split,
) {
  require 0 <= gone < documents.size, documents[gone].details is :order(_)
  require is_lean(dispute, sale, links, documents, requires, split),
    records_link(dispute, links, documents)

  spec rest = documents.without(gone)
  claim addresses.are_consistent(rest)
  claim has_no_spare(dispute, sale, links, rest, requires, split)

  record_has_no_address(documents, gone)
  stay_vital(dispute, sale, links, documents, gone, rest.size, requires, split)
}

// The same as `has_no_spare`, of the first few documents, so that it can be proved by induction.
spec fn are_vital(
  dispute: Dispute,
  sale: Sale,
  links: Links,
  documents: [Document],
  count: Int,
  requires: [Requirement],
  split: Split,
) -> Bool {
  every at in 0..count {
    is_vital(dispute, sale, links, documents, at, requires, split)
  }
}

proof fn stay_vital(
  dispute: Dispute,
  sale: Sale,
  links: Links,
  documents: [Document],
  gone: Int,
  count: Int,
  requires: [Requirement],
  split: Split,
) {
  require 0 <= gone < documents.size,
    documents[gone].details is :order(_),
    0 <= count < documents.size
  require has_no_spare(dispute, sale, links, documents, requires, split),
    links.is_link(dispute.payment, documents[gone])

  spec rest = documents.without(gone)
  claim are_vital(dispute, sale, links, rest, count, requires, split)

  if count > 0 {
    at = count - 1
    stay_vital(dispute, sale, links, documents, gone, at, requires, split)
    was_at = if at < gone { at } else { at + 1 }
    record_at = if at < gone { gone - 1 } else { gone }
    others = documents.without(was_at)
    prove is_vital(dispute, sale, links, documents, was_at, requires, split)
    prove rest[at] == documents[was_at] and others[record_at] == documents[gone]
    prove others.without(record_at) == rest.without(at)
    backing.leaving_out(dispute, sale, others, record_at, requires, split)
    record_has_no_address(others, record_at)
  }
}

proof fn record_has_no_address(documents: [Document], at: Int) {
  require 0 <= at < documents.size, documents[at].details is :order(_)
  claim addresses.are_consistent(documents.without(at)) == addresses.are_consistent(documents)

  prove every one in documents.without(at) { documents.has(one) }
}

proof fn lean_in_any_order(
  dispute: Dispute,
  sale: Sale,
  links: Links,
  a: [Document],
  b: [Document],
  requires: [Requirement],
  split: Split,
) {
  require is_permutation(a, b), is_lean(dispute, sale, links, a, requires, split)
  claim is_lean(dispute, sale, links, b, requires, split)

  order_changes_nothing(dispute, sale, links, a, b, requires, split)
  backing.order_is_ignored(dispute, sale, a, b, requires, split)
  vital_in_any_order(dispute, sale, links, a, b, b.size, requires, split)
}

proof fn vital_in_any_order(
  dispute: Dispute,
  sale: Sale,
  links: Links,
  a: [Document],
  b: [Document],
  count: Int,
  requires: [Requirement],
  split: Split,
) {
  require is_permutation(a, b),
    has_no_spare(dispute, sale, links, a, requires, split),
    0 <= count <= b.size
  claim are_vital(dispute, sale, links, b, count, requires, split)

  if count > 0 {
    at = count - 1
    vital_in_any_order(dispute, sale, links, a, b, at, requires, split)
    if a.find(b[at]) is some(was_at) {
      order_changes_nothing(dispute, sale, links, a.without(was_at), b.without(at), requires, split)
      prove is_vital(dispute, sale, links, b, at, requires, split)
    }
  }
}

proof fn order_changes_nothing(
  dispute: Dispute,
  sale: Sale,
  links: Links,
  a: [Document],
  b: [Document],
  requires: [Requirement],
  split: Split,
) {
  require is_permutation(a, b)
  claim has_link(dispute, links, a) == has_link(dispute, links, b)
  claim addresses.are_consistent(a) == addresses.are_consistent(b)
  claim if backing.justifies(dispute, sale, b, requires, split) {
    backing.justifies(dispute, sale, a, requires, split)
  }

  backing.order_is_ignored(dispute, sale, b, a, requires, split)
}
