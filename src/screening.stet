// Sorts a case's documents into those that a defense may use and those that are set aside.
import ./addresses
import ./matching { Mismatch }
import ./records { Case, Dispute, Document, Name, Payment, Reading }

// Why a document of the right purchase still proves nothing.
pub table Flaw      | explanation: Str {
  declined          | "the payment wasn't approved"
  readings_conflict | "the terminal records disagree on how the card was read"
  not_completed     | "the refund hasn't gone through"
  not_delivered     | "the parcel wasn't delivered"
  after_dispute     | "the parcel arrived after the dispute was filed"
  wrong_address     | "the parcel isn't shown to have gone to the receipt's address"
  link_set_aside    | "what ties its order to the payment was set aside"
}

pub type Objection = mismatch(Mismatch) | flaw(Flaw)
pub data SetAside { id: Name, objection: Objection }
pub data Screened { usable: List<Document>, set_aside: List<SetAside> }

// How the card was read, if this is an approved record of the payment, be it usable or not.
pub spec fn approved_reading(payment: Payment, document: Document) -> Reading? {
  :terminal(record) = document.details else return none
  is_ours = document.purchase.transaction is not none and matching.agrees(payment, document)
  if is_ours and record.approved { record.reading } else { none }
}

pub spec fn is_undisputed(case: Case, reading: Reading) -> Bool {
  every other in case.documents {
    if approved_reading(case.dispute.payment, other) is some(found) { found == reading }
  }
}

pub fn screen(case: Case) -> Screened {
  claim every document in result.usable {
    case.documents.has(document)
      and matching.belongs(case.dispute.payment, case.documents, document)
  }

  // An order number alone is never enough once another payment was approved for it.
  claim every document in result.usable {
    if document.purchase.transaction is none {
      every other in case.documents {
        if other.details is :terminal(record)
            and record.approved
            and other.purchase.merchant == case.dispute.payment.merchant
            and other.purchase.order == document.purchase.order
            and other.purchase.transaction is some(number) {
          number == case.dispute.payment.transaction
        }
      }
    }
  }

  // No declined record or reprint is used, as evidence or as a link.
  claim every document in result.usable {
    match document.details {
      :terminal(record) => record.approved
      :receipt(_) => document.date == case.dispute.payment.date
      :refund(_) | :delivery(_) => true
    }
  }

  // An approved record is used unless another reads the card differently.
  claim every document in result.usable {
    if document.details is :terminal(record) { is_undisputed(case, record.reading) }
  }

  claim every document in case.documents {
    if approved_reading(case.dispute.payment, document) is some(reading)
        and matching.belongs(case.dispute.payment, case.documents, document)
        and is_undisputed(case, reading) {
      result.usable.has(document)
    }
  }

  // A refund counts only if it went through, and then always if it has any link that it needs.
  claim every document in result.usable {
    if document.details is :refund(refund) { refund.status == :completed }
  }

  claim every document in case.documents {
    if document.details is :refund(refund)
        and refund.status == :completed
        and matching.belongs(case.dispute.payment, case.documents, document)
        and matching.is_tied(case.dispute.payment, result.usable, document) {
      result.usable.has(document)
    }
  }

  claim every document in result.usable {
    matching.is_tied(case.dispute.payment, result.usable, document)
  }

  // A parcel counts only if it arrived in time, and where the usable receipts say.
  claim every document in result.usable {
    if document.details is :delivery(parcel) {
      parcel.status == :delivered and document.date <= case.dispute.filed
    }
  }

  claim addresses.are_consistent(result.usable)

  // No document is lost, or used twice.
  claim result.usable.size + result.set_aside.size == case.documents.size
  claim every document in case.documents {
    result.usable.has(document) or result.set_aside.any(aside => aside.id == document.id)
  }

  claim every document: Document {
    result.usable.count_of(document) <= case.documents.count_of(document)
  }

  payment = case.dispute.payment
  order = matching.find_order(payment, case.documents)
  var facts = Facts.of(case, order)
  has_link = case.documents.any(
    document => matching.is_link(payment, document)
      and matching.mismatch(payment, order, document) is none
      and flaw_in(document, case.dispute, facts) is none
  )

  // Without a link, the receipts that need one are set aside, and can't overrule those that remain.
  if not has_link and not facts.direct_addresses.is_empty() {
    facts.addresses = facts.direct_addresses
  }

  prove every reading in facts.readings {
    if is_undisputed(case, reading) { facts.readings.size == 1 }
  } by {
    prove every other in facts.readings { other == reading }
  }

  var usable = List<Document>(), set_aside = List<SetAside>()
  for at, document in case.documents {
    invariant every one in usable {
      case.documents.has(one) and matching.belongs(payment, case.documents, one)
    }

    invariant every one in usable {
      one.details is not :delivery(_) or addresses.allow(facts.addresses, one)
    }

    invariant has_link or every one in usable {
      not matching.goes_by_order(payment, one) and not matching.names_both(payment, one)
    }

    invariant every one in case.documents[..at] {
      if matching.mismatch(payment, order, one) is none
          and flaw_in(one, case.dispute, facts) is none
          and (has_link or not matching.needs_link(payment, one)) {
        usable.has(one)
      }
    }

    proof matching.matching_is_exact(payment, case.documents, document)
    if matching.mismatch(payment, order, document) is some(mismatch) {
      set_aside.push(SetAside { id: document.id, objection: :mismatch(mismatch) })
    } else if flaw_in(document, case.dispute, facts) is some(flaw) {
      set_aside.push(SetAside { id: document.id, objection: :flaw(flaw) })
    } else if matching.needs_link(payment, document) and not has_link {
      set_aside.push(SetAside { id: document.id, objection: :flaw(:link_set_aside) })
    } else {
      usable.push(document)
    }
  }

  prove has_link == usable.any(one => matching.names_both(payment, one))
  prove every one in case.documents {
    (matching.mismatch(payment, order, one) is none)
      == matching.belongs(payment, case.documents, one)
  } by {
    matching.matching_is_exact(payment, case.documents, one)
  }

  prove every one in usable {
    if addresses.on_receipt(one) is some(address) { facts.addresses.has(address) }
  }

  prove if usable.any(one => addresses.on_receipt(one) is not none) {
    every address in facts.addresses { usable.any(one => addresses.on_receipt(one) == address) }
  }

  Screened { usable, set_aside }
}

// What the purchase's documents say between them, which each one is then held to.
type Facts {
  readings: Set<Reading>,
  addresses: Set<Text>,
  direct_addresses: Set<Text>,  // those on the receipts that need no link
}

spec fn gives(case: Case, order: matching.Order, receipt: Document, address: Text) -> Bool {
  matching.mismatch(case.dispute.payment, order, receipt) is none
    and addresses.on_receipt(receipt) == address
}

fn Facts.of(case: Case, order: matching.Order) -> Facts {
  claim every reading: Reading {
    result.readings.has(reading)
      == case.documents.any(one => approved_reading(case.dispute.payment, one) == reading)
  }

  claim every address in result.direct_addresses { result.addresses.has(address) }
  claim every address: Text {
    result.direct_addresses.has(address) == any one in case.documents {
      gives(case, order, one, address) and not matching.goes_by_order(case.dispute.payment, one)
    }
  }

  claim if case.documents.any(
    one => matching.names_both(case.dispute.payment, one)
      and not (one.details is :terminal(record) and not record.approved)
  ) {
    every address: Text {
      result.addresses.has(address)
        == any one in case.documents { gives(case, order, one, address) }
    }
  }

  // A declined record is no link, so a receipt that only it ties to the payment gives no address.
  payment = case.dispute.payment
  order_is_tied = case.documents.any(
    document => matching.is_link(payment, document)
      and not (document.details is :terminal(record) and not record.approved)
  )

  var facts = Facts { readings: Set(), addresses: Set(), direct_addresses: Set() }
  for document in case.documents {
    if matching.needs_link(payment, document) and not order_is_tied { continue }
    mismatch = matching.mismatch(payment, order, document)
    match document.details {
      // A record of this transaction can't be used if its order is in doubt, but it still
      // conflicts.
      :terminal(record) => if record.approved and mismatch is none | some(:order_in_doubt) {
        _ = facts.readings.add(record.reading)
      }
      :receipt(_) => if mismatch is none and addresses.on_receipt(document) is some(address) {
        if not matching.needs_link(payment, document) { _ = facts.direct_addresses.add(address) }
        _ = facts.addresses.add(address)
      }
      :refund(_) | :delivery(_) => {}
    }
  }

  facts
}

fn flaw_in(document: Document, dispute: Dispute, facts: Facts) -> Flaw? {
  match document.details {
    :terminal(record) if not record.approved => :declined
    :terminal(_) if facts.readings.size > 1 => :readings_conflict
    :refund(refund) if refund.status != :completed => :not_completed
    :delivery(parcel) if parcel.status != :delivered => :not_delivered
    :delivery(_) if document.date > dispute.filed => :after_dispute
    :delivery(_) if not addresses.allow(facts.addresses, document) => :wrong_address
    :terminal(_) | :receipt(_) | :refund(_) | :delivery(_) => none
  }
}
