// The library's entry point: `judge` weighs a case against the evidence rules.
part proofs/disputes

import ./addresses
import ./amounts { Split }
import ./backing
import ./belonging
import ./defenses
import ./evidence { Exhibit }
import ./goals { Goal }
import ./liability { Liability }
import ./matching { Links }
import ./reasons { Defense, Reason, Requirement, Rules }
import ./records { Amount, Case, Dispute, Document, Name, OrderRecord, Payment }
import ./sales { Sale }
import ./screening { SetAside }
import ./sufficiency
import ./usability

pub data Verdict {
  reason: Reason,
  liability: Liability?,  // none without a usable terminal record
  findings: List<Finding>,
  defense: Defense?,  // none if no defense lets anything be contested
  split: Split,
  evidence: List<Exhibit>,
  set_aside: List<SetAside>,
}

// How one of the reason's defenses fared. `unmet` has the requirements that nothing backs.
pub data Finding { defense: Defense, contested: Amount, unmet: List<Requirement> }

pub data RepeatedDocument { id: Name }

pub RepeatedDocument is Shown {
  fn text(self) -> Text { "more than one document has the id \"{@id}\"" }
}

// Two order records fit the payment, and nothing says which is right.
pub data RivalOrderRecords { first: Name, second: Name }

pub RivalOrderRecords is Shown {
  fn text(self) -> Text {
    "the order records \"{@first}\" and \"{@second}\" both fit the payment"
  }
}

pub fn judge(rules: Rules, case: Case) -> Verdict {
  spec dispute = case.dispute
  spec usable = screening.screen(case).usable
  spec order = Sale.of(dispute.payment, usable)
  spec links = Links.of(dispute.payment, case.documents)

  // A case is refused only for its reason, a repeated id or a second order record.
  claim succeeds
    == (rules.reasons.count(reason => reason.code == dispute.reason) == 1
      and has_distinct_ids(case.documents)
      and case.documents.count(one => belonging.is_fitting_record(dispute.payment, one)) <= 1)

  // Each defense is tested, and only on the usable documents, which are all this purchase's.
  claim if succeeds {
    result.findings.map(finding => finding.defense) == result.reason.defenses
      and every finding in result.findings { is_fair(dispute, order, usable, finding) }
  }

  // Only usable documents are listed.
  claim if succeeds {
    every exhibit in result.evidence { usable.has(exhibit.document) }
  }

  // None is listed twice, which would count one refund or parcel as two.
  claim if succeeds {
    every document: Document {
      evidence.documents_of(result.evidence).count_of(document) <= 1
    }
  }

  // Every document that isn't usable is shown as set aside, so no refund is dropped in silence.
  claim if succeeds {
    result.set_aside.map(aside => aside.id) == usability.unusable_ids(dispute, case.documents)
  }

  // Nothing is listed from another purchase.
  claim if succeeds {
    every exhibit in result.evidence {
      case.documents.has(exhibit.document)
        and belonging.belongs(dispute, case.documents, exhibit.document)
    }
  }

  // The three amounts add up.
  claim if succeeds {
    result.split.refunded + result.split.contested + result.split.conceded == dispute.amount
  }

  // The defense is one that the rules give for this reason, and each document has a part in it.
  claim if succeeds {
    rules.reasons.has(result.reason) and result.reason.code == dispute.reason
  }

  claim if succeeds and result.defense is some(defense) { result.reason.defenses.has(defense) }
  claim if succeeds {
    every exhibit in result.evidence {
      not exhibit.purposes.is_empty() and every purpose in exhibit.purposes {
        evidence.serves(goal_of(dispute, order, links, result), exhibit.document, purpose)
      }
    }
  }

  // Nothing is contested unless the listed documents meet all of the defense's requirements.
  claim if succeeds and result.split.contested > 0 {
    result.defense is some(defense) and every needed in defense.requires {
      result.evidence.any(exhibit => backing.meets(dispute, exhibit.document, needed))
    }
  }

  // No more is contested than they back, and no goods that they show were refunded.
  claim if succeeds and result.split.contested > 0 {
    list = result.evidence.map(exhibit => exhibit.document)
    claimed = result.split.contested + amounts.paid_for_goods(dispute.payment, order, list)
    backing.defends(dispute, order, list, requirements(result.defense), claimed)
  }

  // Rule 8. Unless a terminal record or this payment's own receipt meets a requirement, some total
  // has room for what's contested on top of what the other payments covered. Pricing a parcel's
  // goods doesn't meet one.
  claim if succeeds and result.split.contested > 0 {
    list = evidence.documents_of(result.evidence)
    every record in usable {
      if record.details is :order(whole) {
        leaves_room(
          dispute,
          order,
          whole,
          list,
          requirements(result.defense),
          result.split.contested,
        )
      }
    }
  }

  // The list can be checked by itself. It ties each order number that it goes by to the payment,
  // and no parcel on it is at odds with its receipts.
  claim if succeeds {
    list = evidence.documents_of(result.evidence)
    addresses.are_consistent(list) and every document in list {
      belonging.is_tied(dispute.payment, case.documents, list, document)
    }
  }

  // If the order record is listed, it comes first, as the only link.
  claim if succeeds and result.evidence.any(exhibit => exhibit.document.details is :order(_)) {
    result.evidence[0].document.details is :order(_) and every exhibit in result.evidence {
      exhibit.purposes.has(:link) == (exhibit.document.details is :order(_))
    }
  }

  // Another payment's refund is never listed without the record that shows whose it is.
  claim if succeeds and result.evidence.any(exhibit => exhibit.purposes.has(:other_refund)) {
    sufficiency.names_record(evidence.documents_of(result.evidence))
  }

  // Any other link is listed only for a listed document that goes by its order number, and one
  // that's good for nothing else only if no other would do.
  claim if succeeds {
    every at, link in result.evidence {
      if link.purposes.has(:link) and link.document.details is not :order(_) {
        result.evidence.any(
          other => belonging.needs_link(dispute.payment, other.document)
            and other.document.purchase.order == link.document.purchase.order
        )
          and (link.purposes != [:link]
            or sufficiency.is_only_link(
              goal_of(dispute, order, links, result),
              evidence.documents_of(result.evidence),
              at,
            ))
      }
    }
  }

  // No refund or uncertain parcel is passed off as the link.
  claim if succeeds {
    every link in result.evidence {
      if link.purposes.has(:link) {
        belonging.is_link(dispute.payment, case.documents, link.document)
      }
    }
  }

  // An address is listed only for a listed parcel that went there.
  claim if succeeds {
    every receipt in result.evidence {
      if receipt.purposes.has(:address) {
        result.evidence.any(parcel => addresses.went_to(parcel.document, receipt.document))
      }
    }
  }

  // The list gives the same amounts as all the usable documents, and has none to spare. If it
  // leaves out a usable order record, it loses no document or money when it's judged alone.
  claim if succeeds {
    list = evidence.documents_of(result.evidence)
    sufficiency.is_enough(goal_of(dispute, order, links, result), usable, list)
  }

  // No defense would contest more, and one is named just if something is contested.
  claim if succeeds {
    (result.defense is none) == (result.split.contested == 0)
      and every finding in result.findings { finding.contested <= result.split.contested }
  }

  // In a tie, the rules' first is chosen.
  claim if succeeds and result.defense is some(defense) {
    result.findings.first_where(finding => finding.contested == result.split.contested)?.defense
      == defense
  }

  // Every usable refund counts, so the shop doesn't pay twice.
  claim if succeeds {
    result.split.refunded == amounts.counted_refunds(dispute, order, usable)
  }

  // Rule 9. A refund with a number of its own counts for this payment, and not for another too.
  claim if succeeds {
    every refund in usable {
      if refund.details is :refund(_) {
        amounts.is_anothers(dispute.payment, order, refund)
          == not is_only_payment(dispute.payment, case.documents, usable, refund)
      }
    }
  }

  // Rule 9. What's called refunded is within the refunds that can only be this payment's.
  claim if succeeds {
    result.split.refunded <= surely_paid_back(dispute.payment, case.documents, usable)
  }

  claim if succeeds and result.split.conceded > 0 {
    amounts.paid_back(dispute.payment, order, usable) + result.split.conceded
      <= dispute.payment.amount
  }

  claim if succeeds {
    (result.split.recommendation() == :accept) == (result.split.conceded == dispute.amount)
      and (result.split.recommendation() == :contest) == (result.split.conceded == 0)
  }

  // The shop never accepts a dispute that it has refunded, even in part.
  claim if succeeds
      and amounts.paid_back(dispute.payment, order, usable) > dispute.deducted_refunds {
    result.split.recommendation() != :accept
  }

  // Liability goes by the usable terminal records, and is unknown only if there are none.
  claim if succeeds {
    (result.liability is none) == usable.all(document => document.details is not :terminal(_))
  }

  claim if succeeds and result.liability is some(found) {
    every document in usable {
      if document.details is :terminal(record) {
        (found.party == :issuer) == liability.favors_shop(record.reading)
      }
    }
  }

  // Rule 6, whether the record of the keyed number or the swipe is used or set aside.
  claim if succeeds and blames_issuer(result) {
    every document in case.documents {
      if usability.approved_reading(dispute.payment, document) is some(reading) {
        not liability.avoids_chip(reading)
      }
    }
  }

  claim if succeeds and blames_issuer(result) { result.liability?.party == :issuer }

  reason = rules.reason(case.dispute.reason)
  check_ids(case.documents)
  check_order_records(case.dispute.payment, case.documents)
  screened = screening.screen(case)
  sale = Sale.of(case.dispute.payment, screened.usable)
  findings =
    reason.defenses.map(defense => try_defense(case.dispute, sale, screened.usable, defense))
  defense = strongest(findings)
  goal = Goal.of(case.dispute, sale, screened.links, screened.usable, requirements(defense))
  listed = evidence.select(goal, screened.usable, reason.defenses)
  split = goal.split
  spec requires = goal.requires
  spec sent = evidence.documents_of(listed)

  // A document that was listed twice would have been given twice, and refused for its id.
  prove every document: Document { case.documents.count_of(document) <= 1 }

  prove every finding in findings {
    if defense == finding.defense { finding.contested == split.contested }
  } by {
    prove every other: Split {
      if backing.is_best(dispute, goal.sale, usable, requires, other) { other == split }
    }
  }

  prove every record in usable {
    if record.details is :order(whole) and split.contested > 0 {
      leaves_room(dispute, goal.sale, whole, sent, requires, split.contested)
    }
  } by {
    record_gives_sale(dispute, case.documents, record)
    if record.details is :order(whole) {
      backing_leaves_room(
        dispute,
        goal.sale,
        whole,
        sent,
        requires,
        split.contested,
        split.contested + amounts.paid_for_goods(dispute.payment, goal.sale, sent),
      )
    }
  }

  proof refunds_are_this_payments(dispute, goal.sale, case.documents)

  // The usable documents go by one order between them, so any link among them serves for all.
  prove every link in usable {
    every other in usable {
      if belonging.is_link(dispute.payment, case.documents, link)
          and belonging.needs_link(dispute.payment, other)
          and other.purchase.order is not none {
        link.purchase.order == other.purchase.order
      }
    }
  }

  prove every one in sent {
    usable.has(one)
      and links.is_link(dispute.payment, one)
        == belonging.is_link(dispute.payment, case.documents, one)
  }

  // A refund that goes by no order is another payment's, so the order record is its link.
  prove every one in sent {
    if belonging.needs_link(dispute.payment, one) and one.purchase.order is none {
      amounts.is_other_refund(dispute.payment, goal.sale, one) and sufficiency.names_record(sent)
    }
  } by {
    orderless_refund_is_anothers(dispute, goal.sale, case.documents, one)
  }

  prove sufficiency.has_link(goal, sent)
  prove every one in sent {
    belonging.is_tied(dispute.payment, case.documents, sent, one)
  }

  proof readings_agree(dispute, case.documents)

  // Whatever calls the issuer liable rests on a usable terminal record.
  spec has_liable_slip = any one in usable { backing.meets(dispute, one, :issuer_liable) }
  prove every exhibit in listed {
    if exhibit.purposes.has(:requirement(:issuer_liable)) { has_liable_slip }
  }

  prove every finding in findings {
    if finding.defense.requires.has(:issuer_liable)
        and (finding.contested > 0 or not finding.unmet.has(:issuer_liable)) {
      has_liable_slip
    }
  }

  Verdict {
    reason,
    liability: find_liability(screened.usable),
    findings,
    defense,
    split,
    evidence: listed,
    set_aside: screened.set_aside,
  }
}

// Rule 7: reprints and declined tries change nothing but what's set aside.
pub proof fn noise_changes_no_verdict(rules: Rules, noisy: Case, quiet: Case) {
  require quiet.dispute == noisy.dispute
  require quiet.documents == noisy.documents.filter(
    one => not belonging.is_noise(noisy.dispute.payment, noisy.documents, one)
  )
  claim if judge(rules, noisy) returns with_noise and judge(rules, quiet) returns without {
    Verdict { ..with_noise, set_aside: [] } == Verdict { ..without, set_aside: [] }
  }

  matching.links_ignore_noise(noisy.dispute.payment, noisy.documents)
  usability.noise_is_never_used(noisy.dispute, noisy.documents)
}

spec fn goal_of(dispute: Dispute, sale: Sale, links: Links, verdict: Verdict) -> Goal {
  Goal { dispute, sale, links, requires: requirements(verdict.defense), split: verdict.split }
}

// Whether the finding contests all that the documents allow and no more, and names what they lack.
spec fn is_fair(dispute: Dispute, sale: Sale, documents: [Document], finding: Finding) -> Bool {
  requires = finding.defense.requires
  finding.unmet == requires.filter(needed => not backing.backs(dispute, sale, documents, needed, 1))
    and any split: Split {
      backing.is_best(dispute, sale, documents, requires, split)
        and finding.contested == split.contested
    }
}

spec fn leaves_room(
  dispute: Dispute,
  sale: Sale,
  whole: OrderRecord,
  list: [Document],
  requires: [Requirement],
  contested: Int,
) -> Bool {
  covered = sales.paid_by_others(dispute.payment, whole)
    - amounts.paid_back_of_others(dispute.payment, sale, list)
  every needed in requires {
    any document in list {
      backing.bears_on(dispute, document, needed)
        and has_room(dispute, whole, document, needed, covered + contested)
    }
  }
}

// Whether the document is for this payment alone, or has a total that's at least the amount.
spec fn has_room(
  dispute: Dispute,
  whole: OrderRecord,
  document: Document,
  needed: Requirement,
  amount: Int,
) -> Bool {
  match document.details {
    :terminal(_) => true
    :receipt(receipt) => if backing.is_own_receipt(dispute, document) {
      backing.meets(dispute, document, needed) or whole.payments.size == 1 or amount <= whole.total
    } else {
      amount <= receipt.total
    }
    :delivery(parcel) => parcel.contents == :whole_order and amount <= whole.total
    :order(record) => amount <= record.total
    :refund(_) => false
  }
}

spec fn surely_paid_back(payment: Payment, documents: [Document], usable: [Document]) -> Int {
  usable.sum(one => if is_only_payment(payment, documents, usable, one) {
    amounts.amount_of(one)
  } else {
    0
  })
}

// Whether the document names the payment, or names no payment in an order that has no other.
spec fn is_only_payment(
  payment: Payment,
  documents: [Document],
  usable: [Document],
  document: Document,
) -> Bool {
  names_none =
    document.purchase.transaction is none or belonging.has_own_number(payment, documents, document)
  document.purchase.transaction == payment.transaction
    or (names_none and every record in usable {
      if record.details is :order(whole) { whole.payments.size == 1 }
    })
}

// Whether any part of the verdict calls the issuer liable.
spec fn blames_issuer(verdict: Verdict) -> Bool {
  verdict.liability?.party == :issuer
    or verdict.evidence.any(exhibit => exhibit.purposes.has(:requirement(:issuer_liable)))
    or verdict.findings.any(
      finding => finding.defense.requires.has(:issuer_liable)
        and (finding.contested > 0 or not finding.unmet.has(:issuer_liable))
    )
}

spec fn has_distinct_ids(documents: [Document]) -> Bool {
  every i in 0..documents.size {
    every j in 0..i { documents[i].id != documents[j].id }
  }
}

// A refund or a parcel that was handed in twice would be counted twice.
fn check_ids(documents: [Document]) {
  claim succeeds == has_distinct_ids(documents)

  var seen = Set<Text>()
  for at, document in documents {
    invariant every id: Text {
      seen.has(id) == any j in 0..at { documents[j].id == id }
    }

    if not seen.add(document.id) { fail RepeatedDocument { id: document.id } }
  }
}

fn check_order_records(payment: Payment, documents: [Document]) {
  claim succeeds == (documents.count(one => belonging.is_fitting_record(payment, one)) <= 1)

  if documents.filter(one => matching.is_fitting_record(payment, one)) is [first, second, ..] {
    fail RivalOrderRecords { first: first.id, second: second.id }
  }
}

fn try_defense(dispute: Dispute, sale: Sale, usable: [Document], defense: Defense) -> Finding {
  claim result.defense == defense and is_fair(dispute, sale, usable, result)
  claim every needed in defense.requires {
    if result.contested > 0 or not result.unmet.has(needed) {
      usable.any(document => backing.meets(dispute, document, needed))
    }
  }

  Finding {
    defense,
    contested: defenses.assess(dispute, sale, usable, defense.requires).contested,
    unmet: defense.requires.filter(needed => defenses.backed(dispute, sale, usable, needed) == 0),
  }
}

// In a tie, the rules' order decides.
fn strongest(findings: [Finding]) -> Defense? {
  claim (result is none) == findings.all(finding => finding.contested == 0)
  claim if result is some(defense) {
    any at in 0..findings.size {
      findings[at].defense == defense
        and findings.all(other => other.contested <= findings[at].contested)
        and findings[..at].all(earlier => earlier.contested < findings[at].contested)
    }
  }

  best = try findings.min_by(finding => -finding.contested)
  if best.contested > 0 { best.defense } else { none }
}

fn requirements(defense: Defense?) -> List<Requirement> {
  claim result == (defense?.requires else [])

  if defense is some(chosen) { chosen.requires } else { [] }
}

// Usable terminal records all agree on the reading, so the first speaks for them.
fn find_liability(usable: [Document]) -> Liability? {
  claim (result is none) == usable.all(document => document.details is not :terminal(_))
  claim if result is some(found) {
    any document in usable {
      document.details is :terminal(record)
        and (found.party == :issuer) == liability.favors_shop(record.reading)
    }
  }

  for document in usable {
    if document.details is :terminal(record) { return liability.for_reading(record.reading) }
  }

  none
}
