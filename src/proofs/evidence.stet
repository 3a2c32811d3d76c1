// Why pruning leaves no document to spare, and none without a purpose.
part of evidence

// Whether the documents that need a link come after all the others.
spec fn are_ranked(dispute: Dispute, documents: [Document]) -> Bool {
  every later in 0..documents.size {
    every earlier in 0..later {
      if matching.goes_by_order(dispute.payment, documents[earlier]) {
        matching.goes_by_order(dispute.payment, documents[later])
      }
    }
  }
}

// A document that was needed still is when an earlier one goes, which is why one pass is enough.
proof fn stays_needed(
  dispute: Dispute,
  sale: Sale,
  reuse: Reuse,
  documents: [Document],
  gone: Int,
  tried: Int,
  requires: [Requirement],
  split: Split,
) {
  require 0 <= gone < tried < documents.size
  require are_ranked(dispute, documents), has_link(dispute, reuse, documents)
  require is_needed(dispute, sale, reuse, documents, tried, requires, split)
  claim is_needed(dispute, sale, reuse, documents.without(gone), tried - 1, requires, split)

  backing.leaving_out(dispute, sale, documents.without(tried), gone, requires, split)

  // If it's the only link, the ranking says that the one that goes isn't what needs it.
  if not has_link(dispute, reuse, documents.without(tried)) {
    prove matching.is_link(dispute.payment, reuse, documents[tried])
    prove not matching.goes_by_order(dispute.payment, documents[gone])
  }
}

spec fn vouches(receipt: Document, doors: Set<Text>) -> Bool {
  addresses.on_receipt(receipt) is some(door) and doors.has(door)
}
