// Sorts a case's documents into those that a defense may use and those that are set aside.
part proofs/screening

import ./addresses
import ./belonging
import ./matching { Links, Mismatch, Numbers }
import ./records { Case, Dispute, Document, Name, Reading }
import ./usability

// Why a document of the right purchase still proves nothing.
pub table Flaw      | explanation: Str {
  declined          | "the payment wasn't approved"
  readings_conflict | "the terminal records disagree on how the card was read"
  not_completed     | "the refund hasn't gone through"
  not_delivered     | "the parcel wasn't delivered"
  after_dispute     | "the parcel arrived after the dispute was filed"
  wrong_address     | "the parcel isn't shown to have gone to the receipt's address"
  link_set_aside    | "what ties its order to the payment was set aside"
}

pub type Objection = mismatch(Mismatch) | flaw(Flaw)
pub data SetAside { id: Name, objection: Objection }
pub data Screened { usable: List<Document>, set_aside: List<SetAside>, links: Links }

pub fn screen(case: Case) -> Screened {
  claim result.usable == usability.usable(case.dispute, case.documents)
  claim result.set_aside.map(aside => aside.id)
    == usability.unusable_ids(case.dispute, case.documents)
  claim Links.of(case.dispute.payment, case.documents) returns _
  claim identical(result.links, Links.of(case.dispute.payment, case.documents))
  claim every one: Document {
    result.links.is_link(case.dispute.payment, one)
      == belonging.is_link(case.dispute.payment, case.documents, one)
  }

  // No document is lost, or used twice.
  claim result.usable.size + result.set_aside.size == case.documents.size
  claim every document in case.documents {
    result.usable.has(document) or result.set_aside.any(aside => aside.id == document.id)
  }

  claim every document: Document {
    result.usable.count_of(document) <= case.documents.count_of(document)
  }

  payment = case.dispute.payment
  numbers = Numbers.of(payment, case.documents)
  prove is_matched_by(case, numbers) by {
    prove every one in case.documents {
      (matching.mismatch(case.dispute, numbers, one) is none)
        == belonging.belongs(case.dispute, case.documents, one)
    } by {
      // This is where the code's matching meets its definition.
      matching.matching_is_exact(case.dispute, case.documents, one)
    }
  }

  var facts = Facts.of(case, numbers)
  prove every one in case.documents {
    usability.is_sound(case.dispute, case.documents, one)
      == (belonging.belongs(case.dispute, case.documents, one)
        and is_flawless(one, case.dispute, facts))
  } by {
    flaws_are_exact(case, facts, one)
  }

  has_link = case.documents.any(
    document => numbers.links.is_link(payment, document)
      and matching.mismatch(case.dispute, numbers, document) is none
      and flaw_in(document, case.dispute, facts) is none
  )

  // Without a link, receipts that rely on an order are set aside, and can't overrule the others.
  spec at_first = facts
  if not has_link and not facts.direct_addresses.is_empty() {
    facts.addresses = facts.direct_addresses
  }

  var usable = List<Document>(), set_aside = List<SetAside>()
  for at, document in case.documents {
    invariant usable
      == case.documents[..at].filter(one => usability.is_usable(case.dispute, case.documents, one))
    invariant set_aside.map(aside => aside.id)
      == case.documents[..at]
        .filter(one => not usability.is_usable(case.dispute, case.documents, one))
        .map(one => one.id)

    spec before = usable
    proof choice_is_exact(case, at_first, facts, has_link, document)
    if matching.mismatch(case.dispute, numbers, document) is some(mismatch) {
      set_aside.push(SetAside { id: document.id, objection: :mismatch(mismatch) })
    } else if flaw_in(document, case.dispute, facts) is some(flaw) {
      set_aside.push(SetAside { id: document.id, objection: :flaw(flaw) })
    } else if matching.needs_link(payment, document) and not has_link {
      set_aside.push(SetAside { id: document.id, objection: :flaw(:link_set_aside) })
    } else {
      usable.push(document)
    }

    prove usable
      == if usability.is_usable(case.dispute, case.documents, document) {
        before + [document]
      } else {
        before
      }
  }

  Screened { usable, set_aside, links: numbers.links }
}

// What the purchase's documents say between them, which each one is then held to.
type Facts {
  readings: Set<Reading>,
  addresses: Set<Text>,
  direct_addresses: Set<Text>,  // those on the receipts that are usable with no link
}

fn Facts.of(case: Case, numbers: Numbers) -> Facts {
  proved require is_matched_by(case, numbers)
  claim has_readings(case, result.readings)
  claim has_addresses(case, result.direct_addresses, false)
  claim has_addresses(
    case,
    result.addresses,
    usability.names_order(case.dispute.payment, case.documents),
  )
  claim every address in result.direct_addresses { result.addresses.has(address) }

  // A declined record is no link, so a receipt that only it ties to the payment gives no address.
  payment = case.dispute.payment
  order_is_tied = case.documents.any(
    document => numbers.links.is_link(payment, document)
      and not (document.details is :terminal(record) and not record.approved)
  )

  var facts = Facts { readings: Set(), addresses: Set(), direct_addresses: Set() }
  prove order_is_tied == usability.names_order(payment, case.documents)
  for at, document in case.documents {
    invariant every address: Text {
      facts.addresses.has(address)
        == any one in case.documents[..at] { gives(case, one, order_is_tied, address) }
    }

    invariant every address: Text {
      facts.direct_addresses.has(address)
        == any one in case.documents[..at] { gives(case, one, false, address) }
    }

    if matching.needs_link(payment, document) and not order_is_tied { continue }
    mismatch = matching.mismatch(case.dispute, numbers, document)
    match document.details {
      // A record of this transaction can't be used if its order is in doubt, but it still
      // conflicts.
      :terminal(record) => if record.approved and mismatch is none | some(:order_in_doubt) {
        _ = facts.readings.add(record.reading)
      }
      // Nor can such a receipt be used, but it still says where the goods should go.
      :receipt(_) => if (mismatch is none or numbers.links.is_link(payment, document))
          and addresses.on_receipt(document) is some(address) {
        _ = facts.addresses.add(address)
        if mismatch is none and not matching.needs_link(payment, document) {
          _ = facts.direct_addresses.add(address)
        }
      }
      :refund(_) | :delivery(_) | :order(_) => {}
    }
  }

  facts
}

fn flaw_in(document: Document, dispute: Dispute, facts: Facts) -> Flaw? {
  claim (result is none) == is_flawless(document, dispute, facts)

  match document.details {
    :terminal(record) if not record.approved => :declined
    :terminal(_) if facts.readings.size > 1 => :readings_conflict
    :refund(refund) if refund.status != :completed => :not_completed
    :delivery(parcel) if parcel.status != :delivered => :not_delivered
    :delivery(_) if document.date > dispute.filed => :after_dispute
    :delivery(_) if not addresses.allow(facts.addresses, document) => :wrong_address
    :terminal(_) | :receipt(_) | :refund(_) | :delivery(_) | :order(_) => none
  }
}
