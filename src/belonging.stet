// Defines which documents concern the disputed purchase. matching.stet is proved to agree, so this
// mustn't call it.
//
// A document is tied to the payment by its transaction number, or else by its order number. Order
// numbers are weaker, since shops reuse them and one order can be paid for twice, so one counts
// only if it leads to this payment and to no other. Terminals reuse transaction numbers too, so
// from the day that another payment has this one's, a refund or a parcel needs the order as well.
// Nor does that number tie a receipt for an order that another card paid for under it.
// An order record widens the purchase to all the days and payments of its order.
// A refund with a number of its own goes by its order and card, unless it may be another payment's.
part proofs/belonging

import time
import ./records { Dispute, Document, ListedPayment, Name, Payment }

// Whether all that the document says about its purchase is true of the payment.
pub spec fn agrees(payment: Payment, document: Document) -> Bool {
  stated = document.purchase
  stated.merchant == payment.merchant
    and (stated.transaction is none or stated.transaction == payment.transaction)
    and (stated.card is none or stated.card == payment.card)
    and (stated.currency is none or stated.currency == payment.currency)
    and (stated.order is none or payment.order is none or stated.order == payment.order)
    and match document.details {
      :terminal(_) | :receipt(_) => document.date == payment.date
      :refund(_) | :delivery(_) => document.date >= payment.date
      :order(record) => any listed in record.payments {
        listed.transaction == payment.transaction and listed.date == payment.date
      }
    }
}

// Whether the document is an order record that lists the payment, and fits it.
pub spec fn is_fitting_record(payment: Payment, document: Document) -> Bool {
  document.details is :order(_) and agrees(payment, document)
}

// Whether the document fits the payment, and has both its transaction and an order.
pub spec fn names_both(payment: Payment, document: Document) -> Bool {
  agrees(payment, document)
    and (document.purchase.transaction is not none or document.details is :order(_))
    and document.purchase.order is not none
}

// Whether the document is an approved record of the shop's, with a card that isn't the payment's.
pub spec fn is_approved_on_other_card(payment: Payment, document: Document) -> Bool {
  document.details is :terminal(record)
    and record.approved
    and document.purchase.merchant == payment.merchant
    and document.purchase.card is some(card)
    and card != payment.card
}

// Whether the document is a receipt that fits the payment, but is for another card's sale.
pub spec fn is_other_cards_receipt(
  payment: Payment,
  documents: [Document],
  document: Document,
) -> Bool {
  opaque

  claim if result {
    document.details is :receipt(_) and names_both(payment, document) and any other in documents {
      is_approved_on_other_card(payment, other)
        and other.purchase.transaction == payment.transaction
        and other.purchase.order == document.purchase.order
    }
  }

  document.details is :receipt(_)
    and names_both(payment, document)
    and document.purchase.card is none
    and payment.order is none
    and documents.any(
      other => is_approved_on_other_card(payment, other)
        and other.purchase.transaction == document.purchase.transaction
        and other.purchase.order == document.purchase.order
        and other.date == document.date
    )
}

// Whether the document is a link other than a parcel.
pub spec fn is_firm_link(payment: Payment, documents: [Document], document: Document) -> Bool {
  names_both(payment, document)
    and document.details is not :refund(_) | :delivery(_)
    and not is_other_cards_receipt(payment, documents, document)
}

// Whether the document names an order, and a link other than a parcel gives another.
pub spec fn differs_from_link(payment: Payment, documents: [Document], document: Document) -> Bool {
  document.purchase.order is not none
    and documents.any(
      link => is_firm_link(payment, documents, link)
        and link.purchase.order != document.purchase.order
    )
}

// Whether the document is an approved record of another payment with this one's transaction number.
pub spec fn shares_transaction(
  payment: Payment,
  documents: [Document],
  document: Document,
) -> Bool {
  document.details is :terminal(record)
    and record.approved
    and document.purchase.merchant == payment.merchant
    and document.purchase.transaction == payment.transaction
    and not agrees(payment, document)
    and not (record.amount == payment.amount
      and agrees(payment, Document { ..document, date: payment.date })
      and not differs_from_link(payment, documents, document))
}

// A record with another card doesn't count against a document that's `on_card`, with the payment's.
pub spec fn counts_against(
  payment: Payment,
  documents: [Document],
  record: Document,
  on_card: Bool,
) -> Bool {
  shares_transaction(payment, documents, record)
    and not (on_card and record.purchase.card is some(card) and card != payment.card)
}

// Whether the document is a refund or a parcel whose transaction number may mean such a payment.
pub spec fn is_uncertain(payment: Payment, documents: [Document], document: Document) -> Bool {
  document.details is :refund(_) | :delivery(_)
    and document.purchase.transaction == payment.transaction
    and documents.any(
      other => counts_against(payment, documents, other, document.purchase.card == payment.card)
        and other.date <= document.date
    )
}

// Whether the document says which order the payment was for. A refund's may be a return number.
pub spec fn is_link(payment: Payment, documents: [Document], document: Document) -> Bool {
  names_both(payment, document)
    and document.details is not :refund(_)
    and not is_other_cards_receipt(payment, documents, document)
    and not is_uncertain(payment, documents, document)
}

// Whether it takes an order number to tie the document, and the dispute doesn't give that number.
pub spec fn needs_link(payment: Payment, document: Document) -> Bool {
  (document.purchase.transaction is none
      or (document.details is :refund(_) and document.purchase.transaction != payment.transaction))
    and payment.order is none
    and document.details is not :order(_)
}

// Whether the documents that were chosen from a case's have any link that this one needs.
pub spec fn is_tied(
  payment: Payment,
  documents: [Document],
  chosen: [Document],
  document: Document,
) -> Bool {
  not needs_link(payment, document)
    or chosen.any(
      link => is_link(payment, documents, link)
        and if document.purchase.order is none {
          link.details is :order(_)
        } else {
          link.purchase.order == document.purchase.order
        }
    )
}

// Whether the payment is known to be for this order, and nothing says that it was for another.
pub spec fn was_for(payment: Payment, documents: [Document], order: Name) -> Bool {
  payment.order == order
    or (documents.any(other => is_link(payment, documents, other) and other.purchase.order == order)
      and documents.all(
        other => not is_link(payment, documents, other) or other.purchase.order == order
      ))
}

// Whether the document is an approved record of another of the shop's transactions.
pub spec fn is_approved_elsewhere(payment: Payment, document: Document) -> Bool {
  document.details is :terminal(record)
    and record.approved
    and document.purchase.merchant == payment.merchant
    and document.purchase.transaction is some(number)
    and number != payment.transaction
}

// Whether the document has an order, and another of the shop's transactions, which was approved
// that day on a record with no order.
pub spec fn went_through(payment: Payment, documents: [Document], document: Document) -> Bool {
  document.purchase.merchant == payment.merchant
    and document.purchase.order is not none
    and documents.any(
      other => is_approved_elsewhere(payment, other)
        and other.purchase.transaction == document.purchase.transaction
        and other.date == document.date
        and other.purchase.order is none
    )
}

pub spec fn is_approved_on_card(payment: Payment, document: Document) -> Bool {
  document.details is :terminal(record)
    and record.approved
    and document.purchase.merchant == payment.merchant
    and document.purchase.card == payment.card
}

// Whether that day's approved records of the transaction show other cards, and not the payment's.
pub spec fn was_on_other_cards(
  payment: Payment,
  documents: [Document],
  transaction: Name?,
  day: time.Date,
) -> Bool {
  opaque

  transaction is not none
    and documents.any(
      other => is_approved_on_other_card(payment, other)
        and other.purchase.transaction == transaction
        and other.date == day
    )
    and not documents.any(
      other => is_approved_on_card(payment, other)
        and other.purchase.transaction == transaction
        and other.date == day
    )
}

// Whether the document shows another of the shop's payments, which may have been on this card.
pub spec fn shows_rival(payment: Payment, documents: [Document], document: Document) -> Bool {
  stated = document.purchase
  is_elsewhere = was_on_other_cards(payment, documents, stated.transaction, document.date)
  may_be_on_card = stated.card == payment.card or (stated.card is none and not is_elsewhere)
  stated.merchant == payment.merchant and match document.details {
    :terminal(record) if record.approved => may_be_on_card
      and if stated.transaction == payment.transaction {
        // The links can be left out, since this only matters if it has the order that they give.
        shares_transaction(payment, [], document)
      } else {
        not agrees(payment, document)
      }
    :receipt(_) =>
      may_be_on_card and stated.transaction is some(number) and number != payment.transaction
    :order(record) => any listed in record.payments {
      (listed.transaction != payment.transaction or listed.date != payment.date)
        and (record.payments.size >= 2
          or stated.card == payment.card
          or not was_on_other_cards(payment, documents, listed.transaction, listed.date))
    }
    :terminal(_) | :refund(_) | :delivery(_) =>
      went_through(payment, documents, document) and not is_elsewhere
  }
}

pub spec fn has_transaction(document: Document, number: Name?) -> Bool {
  number is not none
    and (document.purchase.transaction == number
      or (document.details is :order(record)
        and any listed in record.payments { number == listed.transaction }))
}

// Whether it's a refund to the payment's card, and its transaction number is neither this
// payment's nor, by then, another's.
pub spec fn has_own_number(payment: Payment, documents: [Document], refund: Document) -> Bool {
  stated = refund.purchase
  refund.details is :refund(_)
    and stated.transaction is not none
    and stated.transaction != payment.transaction
    and stated.merchant == payment.merchant
    and stated.card == payment.card
    and (stated.currency is none or stated.currency == payment.currency)
    and refund.date >= payment.date
    and not documents.any(
      other => shows_rival(payment, documents, other)
        and other.date <= refund.date
        and has_transaction(other, stated.transaction)
    )
}

// Whether another payment had the refund's order by then, so that it could be for either.
pub spec fn has_rival(payment: Payment, documents: [Document], refund: Document) -> Bool {
  refund.purchase.order is not none
    and documents.any(
      other => shows_rival(payment, documents, other)
        and other.date <= refund.date
        and other.purchase.order == refund.purchase.order
    )
}

// The order record that fits the payment, be it trusted or not. A case with two is refused.
pub spec fn fitting_record(payment: Payment, documents: [Document]) -> Document? {
  opaque

  claim if result is some(record) { documents.has(record) and is_fitting_record(payment, record) }

  documents.first_where(one => is_fitting_record(payment, one))
}

// The payments that the record lists, if the document names its order and is from its date on.
pub spec fn payments_over(record: Document?, document: Document) -> [ListedPayment] {
  opened = record else return []
  :order(whole) = opened.details else return []
  is_under = document.purchase.merchant == opened.purchase.merchant
    and document.purchase.order == opened.purchase.order
    and document.date >= opened.date
  if is_under { whole.payments } else { [] }
}

// Whether the record makes the document a part of this purchase, whatever its day.
pub spec fn fits_order(payment: Payment, record: Document?, document: Document) -> Bool {
  stated = document.purchase
  payments = payments_over(record, document)
  names_another = stated.transaction != payment.transaction
    and any listed in payments { stated.transaction == listed.transaction }
  names_no_other = (stated.transaction is none or stated.transaction == payment.transaction)
    and (stated.card is none or stated.card == payment.card)
  not payments.is_empty()
    and (stated.currency is none or stated.currency == payment.currency)
    and match document.details {
      :receipt(_) | :delivery(_) => names_another or names_no_other
      :refund(_) => names_another
      :terminal(_) | :order(_) => false
    }
}

// Whether the document is the terminal's record of another of the listed payments.
pub spec fn is_listed_payment(payment: Payment, record: Document?, document: Document) -> Bool {
  document.details is :terminal(_)
    and document.purchase.transaction != payment.transaction
    and any listed in payments_over(record, document) {
      document.purchase.transaction == listed.transaction and document.date == listed.date
    }
}

// Whether the document is an approved record of another transaction, and its day or its order
// isn't what the record gives that transaction.
pub spec fn belies_record(payment: Payment, record: Document, document: Document) -> Bool {
  is_approved_elsewhere(payment, document)
    and not (record.details is :order(whole)
      and (document.purchase.order is none or document.purchase.order == record.purchase.order)
      and any listed in whole.payments {
        document.purchase.transaction == listed.transaction and document.date == listed.date
      })
}

// Whether the document is a refund that names no order, and can only be another listed payment's.
pub spec fn refunds_listed_payment(
  payment: Payment,
  documents: [Document],
  record: Document?,
  refund: Document,
) -> Bool {
  opaque

  claim if result {
    refund.details is :refund(_)
      and refund.purchase.order is none
      and refund.purchase.transaction != payment.transaction
      and record?.details is some(:order(whole))
      and any listed in whole.payments {
        refund.purchase.transaction == listed.transaction and listed.date <= refund.date
      }
  }

  opened = record else return false
  :order(whole) = opened.details else return false
  stated = refund.purchase
  refund.details is :refund(_)
    and stated.order is none
    and stated.merchant == payment.merchant
    and stated.transaction != payment.transaction
    and (stated.currency is none or stated.currency == payment.currency)
    and (any listed in whole.payments {
      stated.transaction == listed.transaction and listed.date <= refund.date
    })
    and not documents.any(
      other => belies_record(payment, opened, other)
        and other.purchase.transaction == stated.transaction
        and other.date <= refund.date
    )
}

// Whether the document is a refund that could be for any of several listed payments.
pub spec fn is_vague_refund(record: Document?, document: Document) -> Bool {
  document.details is :refund(_)
    and document.purchase.transaction is none
    and payments_over(record, document).size >= 2
}

// Whether the document is a declined try that casts no doubt on its order.
spec fn is_failed_try(payment: Payment, documents: [Document], document: Document) -> Bool {
  document.details is :terminal(record)
    and not record.approved
    and (document.date <= payment.date
      or any listed in payments_over(fitting_record(payment, documents), document) {
        document.date <= listed.date
      })
    and not went_through(payment, documents, document)
}

spec fn is_reprint(payment: Payment, document: Document) -> Bool {
  document.details is :receipt(receipt)
    and receipt.total == payment.amount
    and document.date > payment.date
    and names_both(payment, Document { ..document, date: payment.date })
}

pub spec fn is_used_elsewhere(payment: Payment, documents: [Document], order: Name) -> Bool {
  record = fitting_record(payment, documents)
  documents.any(
    other => other.purchase.merchant == payment.merchant
      and other.purchase.order == order
      and not agrees(payment, other)
      and not is_failed_try(payment, documents, other)
      and not is_reprint(payment, other)
      and not has_own_number(payment, documents, other)
      and not fits_order(payment, record, other)
      and not is_listed_payment(payment, record, other)
      and not is_vague_refund(record, other)
  )
}

// The record that fits, unless its order is in doubt or shared.
pub spec fn trusted_record(payment: Payment, documents: [Document]) -> Document? {
  opaque

  claim if result is some(record) {
    result == fitting_record(payment, documents)
      and record.purchase.order is some(order)
      and was_for(payment, documents, order)
      and not is_used_elsewhere(payment, documents, order)
  }

  record = fitting_record(payment, documents)
  order = record?.purchase.order else return none
  if was_for(payment, documents, order) and not is_used_elsewhere(payment, documents, order) {
    record
  } else {
    none
  }
}

// Whether the document is a refund that names the transaction, and fits it apart from any order.
pub spec fn is_direct_refund(payment: Payment, document: Document) -> Bool {
  document.details is :refund(_)
    and document.purchase.transaction is not none
    and agrees(Payment { ..payment, order: none }, document)
}

// Whether the refund is likelier to be for another transaction than the one that it names.
spec fn is_mistyped(payment: Payment, documents: [Document], refund: Document) -> Bool {
  refund.purchase.order is some(order)
    and documents.any(
      other => is_approved_elsewhere(payment, other) and other.purchase.order == order
    )
    and ((payment.order is some(ours) and ours != order)
      or documents.any(link => is_link(payment, documents, link) and link.purchase.order != order))
}

// What it means for one of a case's documents to concern the disputed purchase.
pub spec fn belongs(dispute: Dispute, documents: [Document], document: Document) -> Bool {
  payment = dispute.payment
  record = trusted_record(payment, documents)
  if is_other_cards_receipt(payment, documents, document) { return false }
  if is_vague_refund(record, document) { return false }
  if refunds_listed_payment(payment, documents, record, document) { return true }
  if fits_order(payment, record, document) {
    return document.details is not :receipt(_) or document.date <= dispute.filed
  }

  if has_own_number(payment, documents, document) {
    order = document.purchase.order else return false
    return was_for(payment, documents, order) and not has_rival(payment, documents, document)
  }

  is_certain = document.purchase.transaction == payment.transaction
    and document.details is not :order(_)
    and not is_uncertain(payment, documents, document)
  if is_certain and is_direct_refund(payment, document) {
    return not is_mistyped(payment, documents, document)
  }

  agrees(payment, document) and match document.purchase.order {
    none => is_certain
    some(order) => was_for(payment, documents, order)
      and (is_certain
        or (document.details is not :terminal(_)
          and not is_used_elsewhere(payment, documents, order)))
  }
}

// Whether the document records no sale besides the disputed one, so that it says nothing new.
pub spec fn is_noise(payment: Payment, documents: [Document], document: Document) -> Bool {
  (is_reprint(payment, document)
      and not fits_order(payment, trusted_record(payment, documents), document))
    or (is_failed_try(payment, documents, document)
      and document.purchase.transaction is some(number)
      and number != payment.transaction)
}
