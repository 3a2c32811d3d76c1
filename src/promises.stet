// What `judge` claims of every verdict, in the order of the rules in NOTES.md. `goal` has the sale,
// the links, and the chosen defense's requirements.
import ./addresses
import ./amounts { Split }
import ./backing
import ./belonging
import ./disputes { Finding, Verdict }
import ./evidence { documents_of }
import ./goals { Goal }
import ./liability
import ./reasons { Requirement, Rules }
import ./records { Case, Dispute, Document, OrderRecord, Payment }
import ./sales { Sale }
import ./sufficiency
import ./usability

// A case is refused only for its reason, a repeated id or a second order record.
pub spec fn can_be_judged(rules: Rules, case: Case) -> Bool {
  rules.reasons.count(reason => reason.code == case.dispute.reason) == 1
    and has_distinct_ids(case.documents)
    and has_one_record(case.dispute.payment, case.documents)
}

pub spec fn has_distinct_ids(documents: [Document]) -> Bool {
  every i in 0..documents.size {
    every j in 0..i { documents[i].id != documents[j].id }
  }
}

pub spec fn has_one_record(payment: Payment, documents: [Document]) -> Bool {
  documents.count(one => belonging.is_fitting_record(payment, one)) <= 1
}

// Rule 1. Each defense is tested, and only on the usable documents, which are all this purchase's.
pub spec fn tests_each_defense(case: Case, goal: Goal, verdict: Verdict) -> Bool {
  usable = usability.usable(case.dispute, case.documents)
  verdict.findings.map(finding => finding.defense) == verdict.reason.defenses
    and every finding in verdict.findings { is_fair(case.dispute, goal.sale, usable, finding) }
}

// Whether the finding contests all that the documents allow and no more, and names what they lack.
pub spec fn is_fair(dispute: Dispute, sale: Sale, documents: [Document], finding: Finding) -> Bool {
  requires = finding.defense.requires
  finding.unmet == requires.filter(needed => not backing.backs(dispute, sale, documents, needed, 1))
    and any split: Split {
      backing.is_best(dispute, sale, documents, requires, split)
        and finding.contested == split.contested
    }
}

// Rule 1. Only usable documents are listed, and none from another purchase.
pub spec fn lists_only_this_purchase(case: Case, verdict: Verdict) -> Bool {
  every exhibit in verdict.evidence {
    usability.usable(case.dispute, case.documents).has(exhibit.document)
      and case.documents.has(exhibit.document)
      and belonging.belongs(case.dispute, case.documents, exhibit.document)
  }
}

// Rule 2.
pub spec fn adds_up(dispute: Dispute, split: Split) -> Bool {
  split.refunded + split.contested + split.conceded == dispute.amount
}

// Rule 3. The defense is one that the rules give for this reason, and each document has a part in
// it.
pub spec fn supports_reason(rules: Rules, case: Case, goal: Goal, verdict: Verdict) -> Bool {
  rules.reasons.has(verdict.reason)
    and verdict.reason.code == case.dispute.reason
    and (verdict.defense is not some(defense) or verdict.reason.defenses.has(defense))
    and every exhibit in verdict.evidence {
      not exhibit.purposes.is_empty()
        and every purpose in exhibit.purposes { evidence.serves(goal, exhibit.document, purpose) }
    }
}

// Rule 3. No refund or uncertain parcel is passed off as a link. Apart from the order record, a
// link is listed only for a listed document that goes by its order number, and one that's good for
// nothing else only if no other would do.
pub spec fn lists_only_needed_links(case: Case, goal: Goal, verdict: Verdict) -> Bool {
  payment = case.dispute.payment
  every at, link in verdict.evidence {
    if link.purposes.has(:link) {
      belonging.is_link(payment, case.documents, link.document)
        and (link.document.details is :order(_)
          or (verdict.evidence.any(
            other => belonging.needs_link(payment, other.document)
              and other.document.purchase.order == link.document.purchase.order
          )
            and (link.purposes != [:link]
              or sufficiency.is_only_link(goal, documents_of(verdict.evidence), at))))
    }
  }
}

// Rule 3. An address is listed only for a listed parcel that went there.
pub spec fn lists_only_needed_addresses(verdict: Verdict) -> Bool {
  every receipt in verdict.evidence {
    if receipt.purposes.has(:address) {
      verdict.evidence.any(parcel => addresses.went_to(parcel.document, receipt.document))
    }
  }
}

// Rule 4. Nothing is contested unless the listed documents meet all of the defense's requirements.
// No more is contested than they back, and no goods that they show were refunded.
pub spec fn is_backed(dispute: Dispute, goal: Goal, verdict: Verdict) -> Bool {
  list = documents_of(verdict.evidence)
  claimed = verdict.split.contested + amounts.paid_for_goods(dispute.payment, goal.sale, list)
  verdict.split.contested == 0
    or (verdict.defense is some(defense)
      and backing.defends(dispute, goal.sale, list, defense.requires, claimed)
      and every needed in defense.requires {
        verdict.evidence.any(exhibit => backing.meets(dispute, exhibit.document, needed))
      })
}

// Rule 4. The list can be checked by itself. It names no refund or parcel twice, ties each order
// number that it goes by to the payment, and has no parcel that's at odds with its receipts.
pub spec fn can_be_checked(case: Case, verdict: Verdict) -> Bool {
  list = documents_of(verdict.evidence)
  (every document: Document { list.count_of(document) <= 1 })
    and (every one in list {
      belonging.is_tied(case.dispute.payment, case.documents, list, one)
    })
    and addresses.are_consistent(list)
}

// Rule 5. Every usable refund counts, and every document that isn't usable is shown as set aside,
// so no refund is dropped in silence.
pub spec fn drops_no_refund(case: Case, goal: Goal, verdict: Verdict) -> Bool {
  usable = usability.usable(case.dispute, case.documents)
  verdict.split.refunded == amounts.counted_refunds(case.dispute, goal.sale, usable)
    and verdict.set_aside.map(aside => aside.id)
      == usability.unusable_ids(case.dispute, case.documents)
}

// Rule 5. The shop never gives back more than it was paid, or accepts a dispute that it has
// refunded, even in part.
pub spec fn never_pays_twice(case: Case, goal: Goal, split: Split) -> Bool {
  dispute = case.dispute
  paid_back =
    amounts.paid_back(dispute.payment, goal.sale, usability.usable(dispute, case.documents))
  (split.conceded == 0 or paid_back + split.conceded <= dispute.payment.amount)
    and (paid_back <= dispute.deducted_refunds or split.recommendation() != :accept)
}

// Rule 6. Liability goes by the usable terminal records, and is unknown only if there are none.
pub spec fn goes_by_reading(case: Case, verdict: Verdict) -> Bool {
  usable = usability.usable(case.dispute, case.documents)
  (verdict.liability is none) == usable.all(document => document.details is not :terminal(_))
    and every document in usable {
      if verdict.liability is some(found) and document.details is :terminal(record) {
        (found.party == :issuer) == liability.favors_shop(record.reading)
      }
    }
}

// Rule 6, whether the record of the keyed number or the swipe is used or set aside.
pub spec fn blames_issuer_fairly(case: Case, verdict: Verdict) -> Bool {
  not blames_issuer(verdict)
    or (verdict.liability?.party == :issuer and every document in case.documents {
      if usability.approved_reading(case.dispute.payment, document) is some(reading) {
        not liability.avoids_chip(reading)
      }
    })
}

// Whether any part of the verdict calls the issuer liable.
spec fn blames_issuer(verdict: Verdict) -> Bool {
  verdict.liability?.party == :issuer
    or verdict.evidence.any(exhibit => exhibit.purposes.has(:requirement(:issuer_liable)))
    or verdict.findings.any(
      finding => finding.defense.requires.has(:issuer_liable)
        and (finding.contested > 0 or not finding.unmet.has(:issuer_liable))
    )
}

// Rule 8. Unless a terminal record or this payment's own receipt meets a requirement, some total
// has room for what's contested on top of what the other payments covered. Pricing a parcel's goods
// doesn't meet one.
pub spec fn defends_only_its_share(case: Case, goal: Goal, verdict: Verdict) -> Bool {
  list = documents_of(verdict.evidence)
  every record in usability.usable(case.dispute, case.documents) {
    if record.details is :order(whole) and verdict.split.contested > 0 {
      leaves_room(case.dispute, goal.sale, whole, list, goal.requires, verdict.split.contested)
    }
  }
}

pub spec fn leaves_room(
  dispute: Dispute,
  sale: Sale,
  whole: OrderRecord,
  list: [Document],
  requires: [Requirement],
  contested: Int,
) -> Bool {
  covered = sales.paid_by_others(dispute.payment, whole)
    - amounts.paid_back_of_others(dispute.payment, sale, list)
  every needed in requires {
    any document in list {
      backing.bears_on(dispute, document, needed)
        and has_room(dispute, whole, document, needed, covered + contested)
    }
  }
}

// Whether the document is for this payment alone, or has a total that's at least the amount.
spec fn has_room(
  dispute: Dispute,
  whole: OrderRecord,
  document: Document,
  needed: Requirement,
  amount: Int,
) -> Bool {
  match document.details {
    :terminal(_) => true
    :receipt(receipt) => if backing.is_own_receipt(dispute, document) {
      backing.meets(dispute, document, needed) or whole.payments.size == 1 or amount <= whole.total
    } else {
      amount <= receipt.total
    }
    :delivery(parcel) => parcel.contents == :whole_order and amount <= whole.total
    :order(record) => amount <= record.total
    :refund(_) => false
  }
}

// Rule 9. What's called refunded is within the refunds that can only be this payment's. One with a
// number of its own counts for this payment, and not for another too.
pub spec fn counts_only_its_refunds(case: Case, goal: Goal, split: Split) -> Bool {
  payment = case.dispute.payment
  usable = usability.usable(case.dispute, case.documents)
  split.refunded <= surely_paid_back(payment, case.documents, usable) and every refund in usable {
    if refund.details is :refund(_) {
      amounts.is_anothers(payment, goal.sale, refund)
        == not is_only_payment(payment, case.documents, usable, refund)
    }
  }
}

pub spec fn surely_paid_back(payment: Payment, documents: [Document], usable: [Document]) -> Int {
  usable.sum(one => if is_only_payment(payment, documents, usable, one) {
    amounts.amount_of(one)
  } else {
    0
  })
}

// Whether the document names the payment, or names no payment in an order that has no other.
pub spec fn is_only_payment(
  payment: Payment,
  documents: [Document],
  usable: [Document],
  document: Document,
) -> Bool {
  names_none =
    document.purchase.transaction is none or belonging.has_own_number(payment, documents, document)
  document.purchase.transaction == payment.transaction
    or (names_none and every record in usable {
      if record.details is :order(whole) { whole.payments.size == 1 }
    })
}

// No defense would contest more, and one is named just if something is contested. In a tie, it's
// the rules' first.
pub spec fn chooses_strongest(verdict: Verdict) -> Bool {
  contested = verdict.split.contested
  (verdict.defense is none) == (contested == 0)
    and (every finding in verdict.findings { finding.contested <= contested })
    and (verdict.defense is not some(defense)
      or verdict.findings.first_where(finding => finding.contested == contested)?.defense
        == defense)
}

pub spec fn recommends_by_amounts(dispute: Dispute, split: Split) -> Bool {
  (split.recommendation() == :accept) == (split.conceded == dispute.amount)
    and (split.recommendation() == :contest) == (split.conceded == 0)
}

// The list gives the same amounts as all the usable documents, and has none to spare. If it leaves
// out a usable order record, it loses no document or money when it's judged alone.
pub spec fn lists_just_enough(case: Case, goal: Goal, verdict: Verdict) -> Bool {
  usable = usability.usable(case.dispute, case.documents)
  sufficiency.is_enough(goal, usable, documents_of(verdict.evidence))
}

// If the order record is listed, it comes first, as the only link. Another payment's refund is
// never listed without it, since it shows whose that is.
pub spec fn places_record(verdict: Verdict) -> Bool {
  exhibits = verdict.evidence
  if exhibits.any(exhibit => exhibit.document.details is :order(_)) {
    exhibits[0].document.details is :order(_) and every exhibit in exhibits {
      exhibit.purposes.has(:link) == (exhibit.document.details is :order(_))
    }
  } else {
    not exhibits.any(exhibit => exhibit.purposes.has(:other_refund))
  }
}
