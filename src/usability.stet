// Which documents README.md and NOTES.md say are usable. `screen` is proved to agree, so this
// mustn't call it.
part proofs/usability

import ./addresses
import ./belonging
import ./records { Dispute, Document, Name, Payment, Reading }

// How the card was read, if this is an approved record of the payment, be it usable or not.
pub spec fn approved_reading(payment: Payment, document: Document) -> Reading? {
  :terminal(record) = document.details else return none
  is_ours = document.purchase.transaction is not none and belonging.agrees(payment, document)
  if is_ours and record.approved { record.reading } else { none }
}

pub spec fn is_undisputed(payment: Payment, documents: [Document], reading: Reading) -> Bool {
  every other in documents {
    if approved_reading(payment, other) is some(found) { found == reading }
  }
}

// Whether anything but a declined record gives the payment an order.
pub spec fn names_order(payment: Payment, documents: [Document]) -> Bool {
  documents.any(
    link => belonging.is_link(payment, documents, link)
      and not (link.details is :terminal(record) and not record.approved)
  )
}

// Whether the document is this purchase's receipt, and has an address. If `by_order` is true, that
// includes one that has only an order number, and one of this transaction whose order is in doubt.
pub spec fn gives_address(
  dispute: Dispute,
  documents: [Document],
  receipt: Document,
  by_order: Bool,
) -> Bool {
  belongs = belonging.belongs(dispute, documents, receipt)
  addresses.on_receipt(receipt) is not none
    and if by_order {
      belongs or belonging.is_link(dispute.payment, documents, receipt)
    } else {
      belongs and not belonging.needs_link(dispute.payment, receipt)
    }
}

pub spec fn went_astray(
  dispute: Dispute,
  documents: [Document],
  document: Document,
  by_order: Bool,
) -> Bool {
  document.details is :delivery(_)
    and documents.any(receipt => gives_address(dispute, documents, receipt, by_order))
    and not documents.any(
      receipt => gives_address(dispute, documents, receipt, by_order)
        and addresses.went_to(document, receipt)
    )
}

// Whether the document is usable, provided that a link is.
pub spec fn is_sound(dispute: Dispute, documents: [Document], document: Document) -> Bool {
  payment = dispute.payment
  belonging.belongs(dispute, documents, document) and match document.details {
    :terminal(record) => record.approved and is_undisputed(payment, documents, record.reading)
    :receipt(_) | :order(_) => true
    :refund(refund) => refund.status == :completed
    :delivery(parcel) => parcel.status == :delivered
      and document.date <= dispute.filed
      and not went_astray(dispute, documents, document, names_order(payment, documents))
  }
}

pub spec fn has_sound_link(dispute: Dispute, documents: [Document]) -> Bool {
  documents.any(
    link => belonging.is_link(dispute.payment, documents, link)
      and is_sound(dispute, documents, link)
  )
}

pub spec fn is_usable(dispute: Dispute, documents: [Document], document: Document) -> Bool {
  opaque

  is_sound(dispute, documents, document)
    and (has_sound_link(dispute, documents)
      or not (belonging.needs_link(dispute.payment, document)
        or went_astray(dispute, documents, document, false)))
}

// Whether a receipt that names the payment's transaction has an address, be it usable or not, and
// isn't for another card's sale.
spec fn names_address(payment: Payment, documents: [Document]) -> Bool {
  any receipt in documents {
    belonging.agrees(payment, receipt)
      and receipt.purchase.transaction is not none
      and not belonging.is_other_cards_receipt(payment, documents, receipt)
      and addresses.on_receipt(receipt) is not none
  }
}

// Whether an approved record that isn't this payment's has the document's transaction or order.
spec fn has_anothers_number(payment: Payment, documents: [Document], document: Document) -> Bool {
  any other in documents {
    other.details is :terminal(record)
      and record.approved
      and other.purchase.merchant == payment.merchant
      and other.purchase.transaction is not none
      and not belonging.agrees(payment, other)
      and (other.purchase.transaction == document.purchase.transaction
        or (other.purchase.order is not none and other.purchase.order == document.purchase.order))
  }
}

// Whether a record of a sale that may not be this payment has either of the refund's numbers, or
// could have: an order record might list the one, and an approval with no order be for the other.
spec fn has_sale_with_number(payment: Payment, documents: [Document], refund: Document) -> Bool {
  any other in documents {
    other.purchase.merchant == payment.merchant and match other.details {
      :order(record) => record.payments.size >= 2 or not belonging.agrees(payment, other)
      :terminal(_) | :receipt(_) => not belonging.agrees(payment, other)
        and (other.purchase.transaction == refund.purchase.transaction
          or other.purchase.order is none
          or other.purchase.order == refund.purchase.order)
      :refund(_) | :delivery(_) => false
    }
  }
}

pub spec fn usable(dispute: Dispute, documents: [Document]) -> [Document] {
  spec payment = dispute.payment

  claim every document in result {
    documents.has(document) and belonging.belongs(dispute, documents, document)
  }

  // Rule 1. An order number alone is never enough once another payment was approved for it, unless
  // a usable order record lists that payment.
  claim every document in result {
    if document.purchase.transaction is none {
      every other in documents {
        if other.details is :terminal(record)
            and record.approved
            and other.purchase.merchant == payment.merchant
            and other.purchase.order == document.purchase.order
            and other.purchase.transaction is some(number) {
          number == payment.transaction or any sale in result {
            any listed in belonging.payments_over(sale, other) {
              listed.transaction == number and listed.date == other.date
            }
          }
        }
      }
    }
  }

  // That holds too if the approved record has no order, and any other of its records that day does.
  // A refund with a number of its own isn't one of those.
  claim every document in result {
    if document.purchase.transaction is none {
      every other in documents {
        if other.purchase.merchant == payment.merchant
            and other.purchase.order == document.purchase.order
            and other.purchase.transaction is some(number)
            and number != payment.transaction
            and not belonging.has_own_number(payment, documents, other)
            and not any record in result {
              any listed in belonging.payments_over(record, other) { listed.transaction == number }
            } {
          not any paid in documents {
            paid.details is :terminal(record)
              and record.approved
              and paid.purchase.merchant == payment.merchant
              and paid.purchase.transaction == number
              and paid.purchase.order is none
              and paid.date == other.date
          }
        }
      }
    }
  }

  // Rule 9. A refund under another number is never used if, by its day, another payment was
  // approved under that number or for its order, unless on another card, or a usable order record
  // lists the number.
  claim every refund in result {
    if refund.details is :refund(_)
        and refund.purchase.transaction is some(number)
        and number != payment.transaction
        and not any record in result {
          record.details is :order(whole)
            and any listed in whole.payments { listed.transaction == number }
        } {
      refund.purchase.card == payment.card
        and refund.date >= payment.date
        and every other in documents {
          if other.details is :terminal(record)
              and record.approved
              and other.purchase.merchant == payment.merchant
              and other.purchase.transaction is some(theirs)
              and theirs != payment.transaction
              and other.date <= refund.date
              and (theirs == number or other.purchase.order == refund.purchase.order) {
            other.purchase.card != payment.card
              and (other.purchase.card is not none
                or belonging.was_on_other_cards(payment, documents, theirs, other.date))
          }
        }
    }
  }

  // Another transaction's refund that names no order is used only if a usable order record lists
  // every approval of that number up to its day, and none of them is for another order.
  claim every refund in result {
    if refund.purchase.order is none and refund.purchase.transaction != payment.transaction {
      refund.details is :refund(_) and every other in documents {
        if other.details is :terminal(slip)
            and slip.approved
            and other.purchase.merchant == payment.merchant
            and other.purchase.transaction == refund.purchase.transaction
            and other.date <= refund.date {
          any record in result {
            record.details is :order(whole)
              and (other.purchase.order is none or other.purchase.order == record.purchase.order)
              and any listed in whole.payments {
                other.purchase.transaction == listed.transaction and other.date == listed.date
              }
          }
        }
      }
    }
  }

  // Rule 1. The payment's number alone isn't enough from the day that another payment was approved
  // with it.
  claim every document in result {
    if document.details is :refund(_) | :delivery(_)
        and document.purchase.transaction == payment.transaction
        and document.purchase.order is none
        and document.purchase.card is none {
      every other in documents {
        if other.details is :terminal(record)
            and record.approved
            and other.purchase.merchant == payment.merchant
            and other.purchase.transaction == document.purchase.transaction
            and other.date <= document.date {
          belonging.agrees(payment, Document { ..other, date: payment.date })
            and (other.date == payment.date
              or (record.amount == payment.amount
                and (other.purchase.order is none or every link in documents {
                  if link.details is not :refund(_) | :delivery(_)
                      and belonging.is_link(payment, documents, link) {
                    link.purchase.order == other.purchase.order
                  }
                })))
        }
      }
    }
  }

  // Rule 1. If the records show that an order was paid for on another card, by a payment with this
  // one's number, then only the dispute or the payment's card makes a receipt for it this one's.
  claim every receipt in result {
    if receipt.details is :receipt(_) and receipt.purchase.order is not none {
      every other in documents {
        if other.details is :terminal(record)
            and record.approved
            and other.purchase.merchant == payment.merchant
            and other.purchase.transaction == payment.transaction
            and other.purchase.order == receipt.purchase.order
            and other.date == receipt.date
            and other.purchase.card is some(card)
            and card != payment.card {
          payment.order is not none or receipt.purchase.card == payment.card
        }
      }
    }
  }

  // No declined record or reprint is used, as evidence or as a link. A receipt from another day
  // needs a usable record of its order, and is never from after the filing.
  claim every document in result {
    match document.details {
      :terminal(record) => record.approved
      :receipt(_) => document.date == payment.date
        or (document.date <= dispute.filed
          and any record in result { not belonging.payments_over(record, document).is_empty() })
      :refund(_) | :delivery(_) | :order(_) => true
    }
  }

  // An approved record is used unless another reads the card differently.
  claim every document in result {
    if document.details is :terminal(record) { is_undisputed(payment, documents, record.reading) }
  }

  claim every document in documents {
    if approved_reading(payment, document) is some(reading)
        and belonging.belongs(dispute, documents, document)
        and is_undisputed(payment, documents, reading) {
      result.has(document)
    }
  }

  // A refund counts only if it went through, and then always if it has any link that it needs.
  claim every document in result {
    if document.details is :refund(refund) { refund.status == :completed }
  }

  claim every document in documents {
    if document.details is :refund(refund)
        and refund.status == :completed
        and belonging.belongs(dispute, documents, document)
        and belonging.is_tied(payment, documents, result, document) {
      result.has(document)
    }
  }

  // No order number loses a refund that names the transaction, if no other payment has either.
  claim every document in documents {
    if document.details is :refund(refund)
        and refund.status == :completed
        and document.purchase.transaction == payment.transaction
        and belonging.agrees(Payment { ..payment, order: none }, document)
        and not has_anothers_number(payment, documents, document) {
      result.has(document)
    }
  }

  // Nor does another transaction number, if the refund has the card and an order that the dispute
  // or a usable link gives, and there's no sign of another payment with either number.
  claim every document in documents {
    if document.details is :refund(refund)
        and refund.status == :completed
        and document.purchase.card == payment.card
        and document.purchase.order is not none
        and document.purchase.transaction is some(number)
        and number != payment.transaction
        and belonging.agrees(Payment { ..payment, transaction: number }, document)
        and belonging.is_tied(payment, documents, result, document)
        and not has_sale_with_number(payment, documents, document) {
      result.has(document)
    }
  }

  claim every document in result { belonging.is_tied(payment, documents, result, document) }

  // A parcel counts only if it arrived in time, and where the usable receipts say.
  claim every document in result {
    if document.details is :delivery(parcel) {
      parcel.status == :delivered and document.date <= dispute.filed
    }
  }

  claim addresses.are_consistent(result)

  // Once a receipt for the transaction has an address, no other record can make any door do.
  claim every parcel in result {
    if parcel.details is :delivery(_) and names_address(payment, documents) {
      any receipt in documents {
        (belonging.agrees(payment, receipt) or result.has(receipt))
          and addresses.went_to(parcel, receipt)
      }
    }
  }

  kept = documents.filter(document => is_usable(dispute, documents, document))
  prove if belonging.trusted_record(payment, documents) is some(record) { kept.has(record) } by {
    trusted_record_is_usable(dispute, documents)
  }

  prove every parcel in kept {
    if parcel.details is :delivery(_) {
      (not kept.any(receipt => addresses.on_receipt(receipt) is not none)
          or any receipt in kept { addresses.went_to(parcel, receipt) })
        and (not names_address(payment, documents) or any receipt in documents {
          (belonging.agrees(payment, receipt) or kept.has(receipt))
            and addresses.went_to(parcel, receipt)
        })
    }
  } by {
    parcel_has_receipt(dispute, documents, parcel)
  }

  kept
}

pub spec fn unusable_ids(dispute: Dispute, documents: [Document]) -> [Name] {
  documents.filter(one => not is_usable(dispute, documents, one)).map(one => one.id)
}

// Rule 10: with a refund that has a number of its own, be it taken or not, the other documents are
// as usable as without it.
pub proof fn own_number_sets_nothing_aside(
  dispute: Dispute,
  before: [Document],
  refund: Document,
  after: [Document],
  other: Document,
) {
  spec with_refund = before + [refund] + after
  spec rest = before + after

  require belonging.has_own_number(dispute.payment, with_refund, refund)

  claim is_usable(dispute, with_refund, other) == is_usable(dispute, rest, other)

  refund_changes_no_use(dispute, with_refund, rest, refund, other)
}

// The same documents are usable with reprints and declined tries as without them.
pub proof fn noise_is_never_used(dispute: Dispute, documents: [Document]) {
  spec payment = dispute.payment
  spec rest = documents.filter(other => not belonging.is_noise(payment, documents, other))
  claim usable(dispute, documents) == usable(dispute, rest)

  prove every one in documents {
    is_usable(dispute, documents, one)
      == (not belonging.is_noise(payment, documents, one) and is_usable(dispute, rest, one))
  } by {
    noise_is_unsound(dispute, documents, one)
    noise_changes_no_flaw(dispute, documents, one)
    noise_changes_no_link(dispute, documents)
    unfold is_usable(dispute, documents, one)
    unfold is_usable(dispute, rest, one)
  }

  filters_agree(dispute, documents, rest, documents)
}
