// How what's justified changes as documents are left out or reordered.
part of backing

// Whether `more` has all that's of use in `fewer`.
spec fn covers(
  dispute: Dispute,
  sale: Sale,
  more: [Document],
  fewer: [Document],
  requires: [Requirement],
) -> Bool {
  (every document in fewer { more.has(document) or is_idle(dispute, document, requires) })
    and amounts.paid_back(dispute.payment, sale, fewer)
      <= amounts.paid_back(dispute.payment, sale, more)
    and amounts.paid_back(dispute.payment, sale, fewer)
        - amounts.paid_for_goods(dispute.payment, sale, fewer)
      <= amounts.paid_back(dispute.payment, sale, more)
        - amounts.paid_for_goods(dispute.payment, sale, more)
    and amounts.paid_back_of_others(dispute.payment, sale, fewer)
      <= amounts.paid_back_of_others(dispute.payment, sale, more)
    and every needed in requires { tallies_cover(dispute, more, fewer, needed) }
}

spec fn tallies_cover(
  dispute: Dispute,
  more: [Document],
  fewer: [Document],
  needed: Requirement,
) -> Bool {
  every item: Text {
    arrived(dispute, fewer, needed, item) <= arrived(dispute, more, needed, item)
      and credited(fewer, item) <= credited(more, item)
      and own_credited(dispute, fewer, item) <= own_credited(dispute, more, item)
      and arrived_under(dispute, fewer, needed, item, none)
        <= arrived_under(dispute, more, needed, item, none)
      and arrived_under(dispute, fewer, needed, item, dispute.payment.transaction)
        <= arrived_under(dispute, more, needed, item, dispute.payment.transaction)
  }
}

proof fn goods_keep_value(
  dispute: Dispute,
  sale: Sale,
  more: [Document],
  fewer: [Document],
  needed: Requirement,
  bill: Document,
) {
  require tallies_cover(dispute, more, fewer, needed)
  require amounts.paid_back_of_others(dispute.payment, sale, fewer)
    <= amounts.paid_back_of_others(dispute.payment, sale, more)
  claim goods_value(dispute, sale, fewer, needed, bill)
    <= goods_value(dispute, sale, more, needed, bill)

  if bill.details is :receipt(receipt) {
    prove every item in goods.items(receipt.lines) {
      goods.owed_for(receipt, item, arrived(dispute, more, needed, item), credited(more, item))
        <= goods.owed_for(
          receipt,
          item,
          arrived(dispute, fewer, needed, item),
          credited(fewer, item),
        )
    } by {
      goods.more_leaves_less_owed(
        receipt,
        item,
        arrived(dispute, fewer, needed, item),
        credited(fewer, item),
        arrived(dispute, more, needed, item),
        credited(more, item),
      )
    }

    prove every item in goods.items(receipt.lines) {
      goods.owed_for(
        receipt,
        item,
        own_arrived(dispute, sale, more, needed, item),
        own_credited(dispute, more, item),
      )
        <= goods.owed_for(
          receipt,
          item,
          own_arrived(dispute, sale, fewer, needed, item),
          own_credited(dispute, fewer, item),
        )
    } by {
      goods.more_leaves_less_owed(
        receipt,
        item,
        own_arrived(dispute, sale, fewer, needed, item),
        own_credited(dispute, fewer, item),
        own_arrived(dispute, sale, more, needed, item),
        own_credited(dispute, more, item),
      )
    }
  }
}

proof fn cover_defends(
  dispute: Dispute,
  sale: Sale,
  more: [Document],
  fewer: [Document],
  requires: [Requirement],
  amount: Int,
  less: Int,
) {
  require covers(dispute, sale, more, fewer, requires), less <= amount
  claim if defends(dispute, sale, fewer, requires, amount) {
    defends(dispute, sale, more, requires, less)
  }

  prove every needed in requires {
    if backs(dispute, sale, fewer, needed, amount) { backs(dispute, sale, more, needed, less) }
  } by {
    prove every bill in fewer {
      goods_value(dispute, sale, fewer, needed, bill)
        <= goods_value(dispute, sale, more, needed, bill)
    } by {
      goods_keep_value(dispute, sale, more, fewer, needed, bill)
    }
  }
}

proof fn cover_justifies(
  dispute: Dispute,
  sale: Sale,
  more: [Document],
  fewer: [Document],
  requires: [Requirement],
  split: Split,
) {
  require covers(dispute, sale, more, fewer, requires)
  claim if justifies(dispute, sale, fewer, requires, split) {
    justifies(dispute, sale, more, requires, split)
  }

  cover_defends(
    dispute,
    sale,
    more,
    fewer,
    requires,
    at_stake(dispute, sale, fewer, split),
    at_stake(dispute, sale, more, split),
  )
}

// Leaving a document out never justifies more, and if it's idle, never less.
pub proof fn leaving_out(
  dispute: Dispute,
  sale: Sale,
  documents: [Document],
  at: Int,
  requires: [Requirement],
  split: Split,
) {
  require 0 <= at < documents.size

  spec rest = documents.without(at)
  claim amounts.paid_back(dispute.payment, sale, rest)
    <= amounts.paid_back(dispute.payment, sale, documents)
  claim if justifies(dispute, sale, rest, requires, split) {
    justifies(dispute, sale, documents, requires, split)
  }

  claim if is_idle(dispute, documents[at], requires)
      and justifies(dispute, sale, documents, requires, split) {
    justifies(dispute, sale, rest, requires, split)
  }

  cover_justifies(dispute, sale, documents, rest, requires, split)
  if is_idle(dispute, documents[at], requires) {
    cover_justifies(dispute, sale, rest, documents, requires, split)
  }
}

pub proof fn order_is_ignored(
  dispute: Dispute,
  sale: Sale,
  a: [Document],
  b: [Document],
  requires: [Requirement],
  split: Split,
) {
  require is_permutation(a, b)
  claim if justifies(dispute, sale, a, requires, split) {
    justifies(dispute, sale, b, requires, split)
  }

  claim if is_best(dispute, sale, a, requires, split) { is_best(dispute, sale, b, requires, split) }

  prove every needed in requires {
    every item: Text {
      arrived(dispute, a, needed, item) == arrived(dispute, b, needed, item)
        and every transaction: Name? {
          arrived_under(dispute, a, needed, item, transaction)
            == arrived_under(dispute, b, needed, item, transaction)
        }
    }
  }

  cover_justifies(dispute, sale, b, a, requires, split)
  spec more = at_stake(dispute, sale, b, split) + 1
  cover_defends(dispute, sale, a, b, requires, more, at_stake(dispute, sale, a, split) + 1)
}

pub proof fn best_is_unique(
  dispute: Dispute,
  sale: Sale,
  documents: [Document],
  requires: [Requirement],
  a: Split,
  b: Split,
) {
  claim if is_best(dispute, sale, documents, requires, a)
      and is_best(dispute, sale, documents, requires, b) {
    a == b
  }
}

// If the rest still justify the best split, it's the best for them too.
pub proof fn stays_best(
  dispute: Dispute,
  sale: Sale,
  documents: [Document],
  at: Int,
  requires: [Requirement],
  split: Split,
) {
  require 0 <= at < documents.size, is_best(dispute, sale, documents, requires, split)

  spec rest = documents.without(at)
  claim justifies(dispute, sale, rest, requires, split)
    == is_best(dispute, sale, rest, requires, split)

  if split.conceded > 0 and split.contested + split.refunded + split.conceded == dispute.amount {
    better = Split { ..split, contested: split.contested + 1, conceded: split.conceded - 1 }
    leaving_out(dispute, sale, documents, at, requires, better)
  }
}
