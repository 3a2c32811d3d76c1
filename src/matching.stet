// Decides which documents concern the disputed purchase.
//
// A document is tied to the payment by its transaction number, or else by its order number. Order
// numbers are weaker, since shops reuse them and one order can be paid for twice, so one counts
// only if it leads to this payment and to no other. Terminals reuse transaction numbers too, so
// from the day that another payment has this one's, a refund or a parcel needs the order as well.
// Nor does that number tie a receipt for an order that another card paid for under it.
// An order record widens the purchase to all the days and payments of its order.
// A refund with a number of its own goes by its order and card, unless it may be another payment's.
part proofs/matching

import time
import ./first_days { FirstDays }
import ./records { Dispute, Document, ListedPayment, Name, OrderRecord, Payment }

pub table Mismatch   | explanation: Str {
  other_merchant     | "it's from another merchant"
  other_transaction  | "it's for another transaction"
  other_card         | "it's for another card"
  other_currency     | "it's in another currency"
  other_order        | "it's for another order"
  wrong_date         | "its date doesn't fit the payment's"
  no_link            | "nothing ties it to the payment"
  order_in_doubt     | "the payment's documents disagree on its order"
  order_shared       | "its order number is also used by another purchase"
  transaction_shared | "its transaction number is also used by another purchase"
  other_payment      | "it's for another payment of this order"
  payment_unknown    | "it doesn't say which payment was refunded"
}

// Whether all that the document says about its purchase is true of the payment.
pub spec fn agrees(payment: Payment, document: Document) -> Bool {
  stated = document.purchase
  stated.merchant == payment.merchant
    and (stated.transaction is none or stated.transaction == payment.transaction)
    and (stated.card is none or stated.card == payment.card)
    and (stated.currency is none or stated.currency == payment.currency)
    and (stated.order is none or payment.order is none or stated.order == payment.order)
    and match document.details {
      :terminal(_) | :receipt(_) => document.date == payment.date
      :refund(_) | :delivery(_) => document.date >= payment.date
      :order(record) => any listed in record.payments {
        listed.transaction == payment.transaction and listed.date == payment.date
      }
    }
}

// Whether the document is an order record that lists the payment, and fits it.
pub spec fn is_order_record(payment: Payment, document: Document) -> Bool {
  document.details is :order(_) and agrees(payment, document)
}

// Whether the document fits the payment, and has both its transaction and an order.
pub spec fn names_both(payment: Payment, document: Document) -> Bool {
  agrees(payment, document)
    and (document.purchase.transaction is not none or document.details is :order(_))
    and document.purchase.order is not none
}

// Whether the document is an approved record of the shop's, with a card that isn't the payment's.
spec fn is_approved_on_other_card(payment: Payment, document: Document) -> Bool {
  document.details is :terminal(record)
    and record.approved
    and document.purchase.merchant == payment.merchant
    and document.purchase.card is some(card)
    and card != payment.card
}

// Whether the document is a receipt that fits the payment, but is for another card's sale.
pub spec fn is_strangers(payment: Payment, documents: [Document], document: Document) -> Bool {
  opaque

  claim if result {
    document.details is :receipt(_) and names_both(payment, document) and any other in documents {
      is_approved_on_other_card(payment, other)
        and other.purchase.transaction == payment.transaction
        and other.purchase.order == document.purchase.order
    }
  }

  document.details is :receipt(_)
    and names_both(payment, document)
    and document.purchase.card is none
    and payment.order is none
    and documents.any(
      other => is_approved_on_other_card(payment, other)
        and other.purchase.transaction == document.purchase.transaction
        and other.purchase.order == document.purchase.order
        and other.date == document.date
    )
}

// Whether the document is a link other than a parcel.
spec fn is_firm_link(payment: Payment, documents: [Document], document: Document) -> Bool {
  names_both(payment, document)
    and document.details is not :refund(_) | :delivery(_)
    and not is_strangers(payment, documents, document)
}

// Whether the document names an order, and a link other than a parcel gives another.
spec fn differs_from_link(payment: Payment, documents: [Document], document: Document) -> Bool {
  document.purchase.order is not none
    and documents.any(
      link => is_firm_link(payment, documents, link)
        and link.purchase.order != document.purchase.order
    )
}

// Whether the document is an approved record of another payment with this one's transaction number.
pub spec fn shares_transaction(
  payment: Payment,
  documents: [Document],
  document: Document,
) -> Bool {
  document.details is :terminal(record)
    and record.approved
    and document.purchase.merchant == payment.merchant
    and document.purchase.transaction == payment.transaction
    and not agrees(payment, document)
    and not (record.amount == payment.amount
      and agrees(payment, Document { ..document, date: payment.date })
      and not differs_from_link(payment, documents, document))
}

// A record with another card doesn't count against a document that's `on_card`, with the payment's.
spec fn counts_against(
  payment: Payment,
  documents: [Document],
  record: Document,
  on_card: Bool,
) -> Bool {
  shares_transaction(payment, documents, record)
    and not (on_card and record.purchase.card is some(card) and card != payment.card)
}

// Whether the document's transaction number may mean such a payment.
pub spec fn is_uncertain(payment: Payment, documents: [Document], document: Document) -> Bool {
  if document.details is :receipt(_) { return is_strangers(payment, documents, document) }
  document.details is :refund(_) | :delivery(_)
    and document.purchase.transaction == payment.transaction
    and documents.any(
      other => counts_against(payment, documents, other, document.purchase.card == payment.card)
        and other.date <= document.date
    )
}

// Whether the document says which order the payment was for. A refund's may be a return number.
pub spec fn gives_order(payment: Payment, documents: [Document], document: Document) -> Bool {
  names_both(payment, document)
    and document.details is not :refund(_)
    and not is_uncertain(payment, documents, document)
}

// Whether it takes an order number to tie the document, and the dispute doesn't give that number.
pub spec fn goes_by_order(payment: Payment, document: Document) -> Bool {
  (document.purchase.transaction is none
      or (document.details is :refund(_) and document.purchase.transaction != payment.transaction))
    and payment.order is none
    and document.details is not :order(_)
}

// Whether the documents that were chosen from a case's have any link that this one needs.
pub spec fn is_tied(
  payment: Payment,
  documents: [Document],
  chosen: [Document],
  document: Document,
) -> Bool {
  not goes_by_order(payment, document)
    or chosen.any(
      link => gives_order(payment, documents, link)
        and if document.purchase.order is none {
          link.details is :order(_)
        } else {
          link.purchase.order == document.purchase.order
        }
    )
}

// Whether the payment is known to be for this order, and nothing says that it was for another.
spec fn was_for(payment: Payment, documents: [Document], order: Name) -> Bool {
  payment.order == order
    or (documents.any(
      other => gives_order(payment, documents, other) and other.purchase.order == order
    )
      and documents.all(
        other => not gives_order(payment, documents, other) or other.purchase.order == order
      ))
}

// Whether the document is an approved record of another of the shop's transactions.
spec fn is_approved_elsewhere(payment: Payment, document: Document) -> Bool {
  document.details is :terminal(record)
    and record.approved
    and document.purchase.merchant == payment.merchant
    and document.purchase.transaction is some(number)
    and number != payment.transaction
}

// Whether the document has an order, and another of the shop's transactions, which was approved
// that day on a record with no order.
pub spec fn went_through(payment: Payment, documents: [Document], document: Document) -> Bool {
  document.purchase.merchant == payment.merchant
    and document.purchase.order is not none
    and documents.any(
      other => is_approved_elsewhere(payment, other)
        and other.purchase.transaction == document.purchase.transaction
        and other.date == document.date
        and other.purchase.order is none
    )
}

spec fn is_approved_on_card(payment: Payment, document: Document) -> Bool {
  document.details is :terminal(record)
    and record.approved
    and document.purchase.merchant == payment.merchant
    and document.purchase.card == payment.card
}

// Whether that day's approved records of the transaction show other cards, and not the payment's.
pub spec fn was_on_other_cards(
  payment: Payment,
  documents: [Document],
  transaction: Name?,
  day: time.Date,
) -> Bool {
  opaque

  transaction is not none
    and documents.any(
      other => is_approved_on_other_card(payment, other)
        and other.purchase.transaction == transaction
        and other.date == day
    )
    and not documents.any(
      other => is_approved_on_card(payment, other)
        and other.purchase.transaction == transaction
        and other.date == day
    )
}

// Whether the document shows another of the shop's payments, which may have been on this card.
spec fn shows_rival(payment: Payment, documents: [Document], document: Document) -> Bool {
  stated = document.purchase
  is_elsewhere = was_on_other_cards(payment, documents, stated.transaction, document.date)
  may_be_on_card = stated.card == payment.card or (stated.card is none and not is_elsewhere)
  stated.merchant == payment.merchant and match document.details {
    :terminal(record) if record.approved => may_be_on_card
      and if stated.transaction == payment.transaction {
        // The links can be left out, since this only matters if it has the order that they give.
        shares_transaction(payment, [], document)
      } else {
        not agrees(payment, document)
      }
    :receipt(_) =>
      may_be_on_card and stated.transaction is some(number) and number != payment.transaction
    :order(record) => any listed in record.payments {
      (listed.transaction != payment.transaction or listed.date != payment.date)
        and (record.payments.size >= 2
          or stated.card == payment.card
          or not was_on_other_cards(payment, documents, listed.transaction, listed.date))
    }
    :terminal(_) | :refund(_) | :delivery(_) =>
      went_through(payment, documents, document) and not is_elsewhere
  }
}

spec fn has_transaction(document: Document, number: Name?) -> Bool {
  number is not none
    and (document.purchase.transaction == number
      or (document.details is :order(record)
        and any listed in record.payments { number == listed.transaction }))
}

// Whether it's a refund to the payment's card, and its transaction number is neither this
// payment's nor, by then, another's.
pub spec fn has_own_number(payment: Payment, documents: [Document], refund: Document) -> Bool {
  stated = refund.purchase
  refund.details is :refund(_)
    and stated.transaction is not none
    and stated.transaction != payment.transaction
    and stated.merchant == payment.merchant
    and stated.card == payment.card
    and (stated.currency is none or stated.currency == payment.currency)
    and refund.date >= payment.date
    and not documents.any(
      other => shows_rival(payment, documents, other)
        and other.date <= refund.date
        and has_transaction(other, stated.transaction)
    )
}

// Whether another payment had the refund's order by then, so that it could be for either.
spec fn has_rival(payment: Payment, documents: [Document], refund: Document) -> Bool {
  refund.purchase.order is not none
    and documents.any(
      other => shows_rival(payment, documents, other)
        and other.date <= refund.date
        and other.purchase.order == refund.purchase.order
    )
}

// The order record that fits the payment, be it trusted or not. A case with two is refused.
pub spec fn fitting_record(payment: Payment, documents: [Document]) -> Document? {
  opaque

  claim if result is some(record) { documents.has(record) and is_order_record(payment, record) }

  documents.first_where(one => is_order_record(payment, one))
}

// The payments that the record lists, if the document names its order and is from its date on.
pub spec fn payments_over(record: Document?, document: Document) -> [ListedPayment] {
  opened = record else return []
  :order(whole) = opened.details else return []
  is_under = document.purchase.merchant == opened.purchase.merchant
    and document.purchase.order == opened.purchase.order
    and document.date >= opened.date
  if is_under { whole.payments } else { [] }
}

// Whether the record makes the document a part of this purchase, whatever its day.
spec fn fits_order(payment: Payment, record: Document?, document: Document) -> Bool {
  stated = document.purchase
  payments = payments_over(record, document)
  names_another = stated.transaction != payment.transaction
    and any listed in payments { stated.transaction == listed.transaction }
  names_no_other = (stated.transaction is none or stated.transaction == payment.transaction)
    and (stated.card is none or stated.card == payment.card)
  not payments.is_empty()
    and (stated.currency is none or stated.currency == payment.currency)
    and match document.details {
      :receipt(_) | :delivery(_) => names_another or names_no_other
      :refund(_) => names_another
      :terminal(_) | :order(_) => false
    }
}

// Whether the document is the terminal's record of another of the listed payments.
spec fn is_listed_payment(payment: Payment, record: Document?, document: Document) -> Bool {
  document.details is :terminal(_)
    and document.purchase.transaction != payment.transaction
    and any listed in payments_over(record, document) {
      document.purchase.transaction == listed.transaction and document.date == listed.date
    }
}

// Whether the document is an approved record of another transaction, and its day or its order
// isn't what the record gives that transaction.
spec fn belies_record(payment: Payment, record: Document, document: Document) -> Bool {
  is_approved_elsewhere(payment, document)
    and not (record.details is :order(whole)
      and (document.purchase.order is none or document.purchase.order == record.purchase.order)
      and any listed in whole.payments {
        document.purchase.transaction == listed.transaction and document.date == listed.date
      })
}

// Whether the document is a refund that names no order, and can only be another listed payment's.
spec fn refunds_listed_payment(
  payment: Payment,
  documents: [Document],
  record: Document?,
  refund: Document,
) -> Bool {
  opaque

  claim if result {
    refund.details is :refund(_)
      and refund.purchase.order is none
      and refund.purchase.transaction != payment.transaction
      and record?.details is some(:order(whole))
      and any listed in whole.payments {
        refund.purchase.transaction == listed.transaction and listed.date <= refund.date
      }
  }

  opened = record else return false
  :order(whole) = opened.details else return false
  stated = refund.purchase
  refund.details is :refund(_)
    and stated.order is none
    and stated.merchant == payment.merchant
    and stated.transaction != payment.transaction
    and (stated.currency is none or stated.currency == payment.currency)
    and (any listed in whole.payments {
      stated.transaction == listed.transaction and listed.date <= refund.date
    })
    and not documents.any(
      other => belies_record(payment, opened, other)
        and other.purchase.transaction == stated.transaction
        and other.date <= refund.date
    )
}

// Whether the document is a refund that could be for any of several listed payments.
spec fn is_vague_refund(record: Document?, document: Document) -> Bool {
  document.details is :refund(_)
    and document.purchase.transaction is none
    and payments_over(record, document).size >= 2
}

// Whether the document is a declined try that casts no doubt on its order.
spec fn is_failed_try(payment: Payment, documents: [Document], document: Document) -> Bool {
  document.details is :terminal(record)
    and not record.approved
    and (document.date <= payment.date
      or any listed in payments_over(fitting_record(payment, documents), document) {
        document.date <= listed.date
      })
    and not went_through(payment, documents, document)
}

spec fn is_reprint(payment: Payment, document: Document) -> Bool {
  document.details is :receipt(receipt)
    and receipt.total == payment.amount
    and document.date > payment.date
    and names_both(payment, Document { ..document, date: payment.date })
}

spec fn is_used_elsewhere(payment: Payment, documents: [Document], order: Name) -> Bool {
  record = fitting_record(payment, documents)
  documents.any(
    other => other.purchase.merchant == payment.merchant
      and other.purchase.order == order
      and not agrees(payment, other)
      and not is_failed_try(payment, documents, other)
      and not is_reprint(payment, other)
      and not has_own_number(payment, documents, other)
      and not fits_order(payment, record, other)
      and not is_listed_payment(payment, record, other)
      and not is_vague_refund(record, other)
  )
}

// The record that fits, unless its order is in doubt or shared.
pub spec fn trusted_record(payment: Payment, documents: [Document]) -> Document? {
  opaque

  claim if result is some(record) {
    result == fitting_record(payment, documents)
      and record.purchase.order is some(order)
      and was_for(payment, documents, order)
      and not is_used_elsewhere(payment, documents, order)
  }

  record = fitting_record(payment, documents)
  order = record?.purchase.order else return none
  if was_for(payment, documents, order) and not is_used_elsewhere(payment, documents, order) {
    record
  } else {
    none
  }
}

// Whether the document is a refund that names the transaction, and fits it apart from any order.
pub spec fn refunds_payment(payment: Payment, document: Document) -> Bool {
  document.details is :refund(_)
    and document.purchase.transaction is not none
    and agrees(Payment { ..payment, order: none }, document)
}

// Whether the refund is likelier to be for another transaction than the one that it names.
spec fn is_mistyped(payment: Payment, documents: [Document], refund: Document) -> Bool {
  refund.purchase.order is some(order)
    and documents.any(
      other => is_approved_elsewhere(payment, other) and other.purchase.order == order
    )
    and ((payment.order is some(ours) and ours != order)
      or documents.any(
        link => gives_order(payment, documents, link) and link.purchase.order != order
      ))
}

// What it means for one of a case's documents to concern the disputed purchase.
pub spec fn belongs(dispute: Dispute, documents: [Document], document: Document) -> Bool {
  payment = dispute.payment
  record = trusted_record(payment, documents)
  if is_vague_refund(record, document) { return false }
  if refunds_listed_payment(payment, documents, record, document) { return true }
  if fits_order(payment, record, document) {
    return document.details is not :receipt(_) or document.date <= dispute.filed
  }

  if has_own_number(payment, documents, document) {
    order = document.purchase.order else return false
    return was_for(payment, documents, order) and not has_rival(payment, documents, document)
  }

  is_certain = document.purchase.transaction == payment.transaction
    and document.details is not :order(_)
    and not is_uncertain(payment, documents, document)
  if is_certain and refunds_payment(payment, document) {
    return not is_mistyped(payment, documents, document)
  }

  agrees(payment, document) and match document.purchase.order {
    none => is_certain
    some(order) => was_for(payment, documents, order)
      and (is_certain
        or (document.details is not :terminal(_)
          and not is_used_elsewhere(payment, documents, order)))
  }
}

// What's known of the other payments that had this one's transaction number.
pub type Reuse {
  since: time.Date?,
  on_card_since: time.Date?,    // leaves out the records that have another card
  strangers_orders: Set<Text>,  // those that other cards paid for on the payment's day
}

pub fn Reuse.of(payment: Payment, documents: [Document]) -> Reuse {
  claim every document: Document {
    result.covers(payment, document) == is_uncertain(payment, documents, document)
  }

  strangers_orders = Set.of(documents.filter_map(document => strangers_order(payment, document)))
  Reuse {
    since: first_reuse(payment, strangers_orders, documents, false),
    on_card_since: first_reuse(payment, strangers_orders, documents, true),
    strangers_orders,
  }
}

fn strangers_order(payment: Payment, document: Document) -> Text? {
  :terminal(record) = document.details else return none
  if not record.approved or contradiction(payment, document) != :other_card { return none }
  if document.purchase.transaction is none or document.date != payment.date { return none }
  try document.purchase.order
}

fn is_strangers_receipt(payment: Payment, strangers_orders: Set<Text>, document: Document) -> Bool {
  document.details is :receipt(_)
    and payment.order is none
    and document.purchase.card is none
    and document.purchase.transaction == payment.transaction
    and contradiction(payment, document) is none
    and document.purchase.order is some(order)
    and strangers_orders.has(order)
}

// With `on_card`, the records that have another card are left out.
fn first_reuse(
  payment: Payment,
  strangers_orders: Set<Text>,
  documents: [Document],
  on_card: Bool,
) -> time.Date? {
  proved require every one in documents {
    is_strangers_receipt(payment, strangers_orders, one) == is_strangers(payment, documents, one)
  }

  claim every other in documents {
    if counts_against(payment, documents, other, on_card) {
      result is some(day) and day <= other.date
    }
  }

  claim result is none or any other in documents {
    counts_against(payment, documents, other, on_card) and result == other.date
  }

  linked =
    documents.first_where(link => links_firmly(payment, strangers_orders, link))?.purchase.order
  has_two = documents.any(
    link => links_firmly(payment, strangers_orders, link) and link.purchase.order != linked
  )

  var first: time.Date? = none
  for other in documents {
    order = other.purchase.order
    has_other_order = order is not none and linked is not none and (has_two or order != linked)
    prove has_other_order == differs_from_link(payment, documents, other)
    if not shows_reuse(payment, other, has_other_order) { continue }
    if on_card and contradiction(payment, other) == :other_card { continue }
    if first is some(day) and day <= other.date { continue }
    first = other.date
  }

  first
}

// Parcels are left out, since whether one is a link depends on whether the number was reused.
fn links_firmly(payment: Payment, strangers_orders: Set<Text>, document: Document) -> Bool {
  claim every documents: [Document] {
    if is_strangers_receipt(payment, strangers_orders, document)
        == is_strangers(payment, documents, document) {
      result == is_firm_link(payment, documents, document)
    }
  }

  document.details is not :refund(_) | :delivery(_)
    and names_transaction(document)
    and document.purchase.order is not none
    and contradiction(payment, document) is none
    and not is_strangers_receipt(payment, strangers_orders, document)
}

fn shows_reuse(payment: Payment, document: Document, has_other_order: Bool) -> Bool {
  :terminal(record) = document.details else return false
  if not record.approved or document.purchase.transaction != payment.transaction { return false }
  match contradiction(payment, document) {
    none | some(:other_merchant) => false
    // The payment itself may have been recorded again, as in the next day's batch.
    some(:wrong_date) => record.amount != payment.amount or has_other_order
    some(_) => true
  }
}

// Whether the document is uncertain, as its transaction number may mean one of those payments.
pub fn Reuse.covers(self, payment: Payment, document: Document) -> Bool {
  if is_strangers_receipt(payment, @strangers_orders, document) { return true }
  since = if document.purchase.card == payment.card { @on_card_since } else { @since }
  since is some(day)
    and document.date >= day
    and document.details is :refund(_) | :delivery(_)
    and document.purchase.transaction == payment.transaction
}

// The shop's other transactions that were approved with no order, and their days.
type Orderless = Set<(Name?, time.Date)>

spec fn is_orderless_of(payment: Payment, documents: [Document], orderless: Orderless) -> Bool {
  every key: (Name?, time.Date) {
    orderless.has(key) == any one in documents {
      is_approved_elsewhere(payment, one)
        and one.purchase.order is none
        and key.0 == one.purchase.transaction
        and key.1 == one.date
    }
  }
}

fn find_orderless(payment: Payment, documents: [Document]) -> Orderless {
  claim is_orderless_of(payment, documents, result)

  var orderless = Set<(Name?, time.Date)>()
  for at, other in documents {
    invariant is_orderless_of(payment, documents[..at], orderless)

    if other.purchase.order is none and is_other_payment(payment, other) {
      _ = orderless.add((other.purchase.transaction, other.date))
    }
  }

  orderless
}

// The shop's transactions that were approved only on other cards than the payment's, and their
// days.
type OtherCards = Set<(Name?, time.Date)>

fn find_other_cards(payment: Payment, documents: [Document]) -> OtherCards {
  claim every key: (Name?, time.Date) {
    result.has(key) == was_on_other_cards(payment, documents, key.0, key.1)
  }

  var on_card = OtherCards(), elsewhere = OtherCards()
  for at, other in documents {
    invariant every key: (Name?, time.Date) {
      on_card.has(key)
        == (key.0 is not none and any one in documents[..at] {
          is_approved_on_card(payment, one)
            and one.purchase.transaction == key.0
            and one.date == key.1
        })
    }

    invariant every key: (Name?, time.Date) {
      elsewhere.has(key)
        == (key.0 is not none and any one in documents[..at] {
          is_approved_on_other_card(payment, one)
            and one.purchase.transaction == key.0
            and one.date == key.1
        })
    }

    :terminal(record) = other.details else continue
    stated = other.purchase
    if not record.approved or stated.merchant != payment.merchant { continue }
    if stated.transaction is none or stated.card is none { continue }
    key = (stated.transaction, other.date)
    _ = if stated.card == payment.card { on_card.add(key) } else { elsewhere.add(key) }
  }

  elsewhere.difference(on_card)
}

// The numbers of the shop's other payments that a refund to the payment's card could be for.
type Rivals { transactions: FirstDays, orders: FirstDays }

spec fn are_rivals_of(payment: Payment, documents: [Document], rivals: Rivals) -> Bool {
  every refund: Document {
    is_renumbered(payment, rivals, refund) == has_own_number(payment, documents, refund)
      and rivals.orders.seen_by(refund.purchase.order, refund.date)
        == has_rival(payment, documents, refund)
  }
}

fn Rivals.of(payment: Payment, orderless: Orderless, documents: [Document]) -> Rivals {
  proved require is_orderless_of(payment, documents, orderless)
  claim are_rivals_of(payment, documents, result)

  other_cards = find_other_cards(payment, documents)
  var transactions = FirstDays.new(), orders = FirstDays.new()
  for at, document in documents {
    invariant every number: Name? {
      every day: time.Date {
        transactions.seen_by(number, day) == any one in documents[..at] {
          shows_rival(payment, documents, one) and one.date <= day and has_transaction(one, number)
        }
      }
    }

    invariant every number: Name? {
      every day: time.Date {
        orders.seen_by(number, day)
          == (number is not none and any one in documents[..at] {
            shows_rival(payment, documents, one)
              and one.date <= day
              and one.purchase.order == number
          })
      }
    }

    prove is_rival(payment, orderless, other_cards, document)
      == shows_rival(payment, documents, document)
    if not is_rival(payment, orderless, other_cards, document) { continue }
    orders.add(document.purchase.order, document.date)
    add_transactions(edit transactions, document)
  }

  Rivals { transactions, orders }
}

fn add_transactions(edit seen: FirstDays, document: Document) {
  claim every number: Name? {
    every day: time.Date {
      seen.seen_by(number, day)
        == ((old seen).seen_by(number, day)
          or (document.date <= day and has_transaction(document, number)))
    }
  }

  seen.add(document.purchase.transaction, document.date)
  :order(record) = document.details else return
  spec before = seen
  for at, listed in record.payments {
    invariant every number: Name? {
      every day: time.Date {
        seen.seen_by(number, day)
          == (before.seen_by(number, day)
            or (document.date <= day
              and any one in record.payments[..at] { number == one.transaction }))
      }
    }

    seen.add(listed.transaction, document.date)
  }
}

fn is_rival(
  payment: Payment,
  orderless: Orderless,
  other_cards: OtherCards,
  document: Document,
) -> Bool {
  stated = document.purchase
  if stated.merchant != payment.merchant { return false }
  is_elsewhere = other_cards.has((stated.transaction, document.date))
  is_other_card = if stated.card is some(card) { card != payment.card } else { is_elsewhere }
  match document.details {
    :terminal(record) if record.approved => not is_other_card
      and if stated.transaction == payment.transaction {
        shows_reuse(payment, document, has_other_order: false)
      } else {
        contradiction(payment, document) is not none
      }
    :receipt(_) => not is_other_card and contradiction(payment, document) == :other_transaction
    :order(record) => record.payments.any(
      listed => (listed.transaction != payment.transaction or listed.date != payment.date)
        and (record.payments.size > 1
          or stated.card == payment.card
          or not other_cards.has((listed.transaction, listed.date)))
    )
    :terminal(_) | :refund(_) | :delivery(_) => stated.order is not none
      and orderless.has((stated.transaction, document.date))
      and not is_elsewhere
  }
}

// Whether the document is a refund to the payment's card, under a number of its own.
fn is_renumbered(payment: Payment, rivals: Rivals, document: Document) -> Bool {
  stated = document.purchase
  document.details is :refund(_)
    and contradiction(payment, document) == :other_transaction
    and stated.card == payment.card
    and (stated.currency is none or stated.currency == payment.currency)
    and document.date >= payment.date
    and not rivals.transactions.seen_by(stated.transaction, document.date)
}

// The transactions that the order record lists, and those that were approved for something else.
type Listed { paid: FirstDays, belied: FirstDays }

spec fn is_listed_of(
  payment: Payment,
  documents: [Document],
  record: Document?,
  listed: Listed,
) -> Bool {
  every refund: Document {
    listed.has_refund(payment, refund) == refunds_listed_payment(payment, documents, record, refund)
  }
}

fn Listed.of(payment: Payment, record: Document?, documents: [Document]) -> Listed {
  claim is_listed_of(payment, documents, record, result)

  var paid = FirstDays.new(), belied = FirstDays.new()
  if record is some(opened) and opened.details is :order(whole) {
    var days = Set<(Name?, time.Date)>()
    for at, one in whole.payments {
      invariant every number: Name? {
        every day: time.Date {
          paid.seen_by(number, day) == any listed in whole.payments[..at] {
            number == listed.transaction and listed.date <= day
          }
        }
      }

      invariant every key: (Name?, time.Date) {
        days.has(key) == any listed in whole.payments[..at] {
          key.0 == listed.transaction and key.1 == listed.date
        }
      }

      paid.add(one.transaction, one.date)
      _ = days.add((one.transaction, one.date))
    }

    for at, other in documents {
      invariant every number: Name? {
        every day: time.Date {
          belied.seen_by(number, day) == any one in documents[..at] {
            belies_record(payment, opened, one)
              and one.purchase.transaction == number
              and one.date <= day
          }
        }
      }

      stated = other.purchase
      if is_other_payment(payment, other)
          and ((stated.order is not none and stated.order != opened.purchase.order)
            or not days.has((stated.transaction, other.date))) {
        belied.add(stated.transaction, other.date)
      }
    }
  }

  Listed { paid, belied }
}

// Whether the document is another listed payment's refund, though it names no order.
fn Listed.has_refund(self, payment: Payment, document: Document) -> Bool {
  stated = document.purchase
  document.details is :refund(_)
    and stated.order is none
    and contradiction(payment, document) == :other_transaction
    and (stated.currency is none or stated.currency == payment.currency)
    and @paid.seen_by(stated.transaction, document.date)
    and not @belied.seen_by(stated.transaction, document.date)
}

// What a case's documents show about the payment's order number.
type Order = unknown | in_doubt | known(number: Name, is_shared: Bool)

spec fn is_order_of(payment: Payment, documents: [Document], order: Order) -> Bool {
  match order {
    :unknown =>
      payment.order is none and not documents.any(link => gives_order(payment, documents, link))
    :in_doubt => payment.order is none and any one in documents {
      any other in documents {
        gives_order(payment, documents, one)
          and gives_order(payment, documents, other)
          and one.purchase.order != other.purchase.order
      }
    }
    :known(number, is_shared) => was_for(payment, documents, number)
      and is_shared == is_used_elsewhere(payment, documents, number)
  }
}

// What they show about the numbers that could tie a document to the payment.
pub type Numbers {
  pub readonly reuse: Reuse,
  rivals: Rivals,
  order: Order,
  record: Document?,  // the order record, unless it's set aside
  listed: Listed,
  paid_elsewhere: Set<Text>,  // the orders that the shop's other transactions were approved for
}

pub fn Numbers.of(payment: Payment, documents: [Document]) -> Numbers {
  claim identical(result.reuse, Reuse.of(payment, documents))
  claim every document: Document {
    result.reuse.covers(payment, document) == is_uncertain(payment, documents, document)
  }

  claim are_rivals_of(payment, documents, result.rivals)
  claim is_order_of(payment, documents, result.order)
  claim result.record == trusted_record(payment, documents)
  claim is_listed_of(payment, documents, result.record, result.listed)
  claim every order: Text {
    result.paid_elsewhere.has(order) == documents.any(
      other => is_approved_elsewhere(payment, other) and other.purchase.order == order
    )
  }

  var paid_elsewhere = Set<Text>()
  for document in documents {
    if is_other_payment(payment, document) and document.purchase.order is some(order) {
      _ = paid_elsewhere.add(order)
    }
  }

  reuse = Reuse.of(payment, documents)
  fitting = copy documents.first_where(document => is_fitting_record(payment, document))
  orderless = find_orderless(payment, documents)
  rivals = Rivals.of(payment, orderless, documents)
  order = find_order(payment, reuse, orderless, rivals, fitting, documents)
  record = if order is :known(_, false) { fitting } else { none }
  listed = Listed.of(payment, record, documents)
  Numbers { reuse, rivals, order, record, listed, paid_elsewhere }
}

fn is_other_payment(payment: Payment, document: Document) -> Bool {
  claim result == is_approved_elsewhere(payment, document)

  document.details is :terminal(record)
    and record.approved
    and contradiction(payment, document) == :other_transaction
}

fn find_order(
  payment: Payment,
  reuse: Reuse,
  orderless: Orderless,
  rivals: Rivals,
  record: Document?,
  documents: [Document],
) -> Order {
  proved require is_orderless_of(payment, documents, orderless)
  proved require are_rivals_of(payment, documents, rivals)
  proved require record == fitting_record(payment, documents)
  proved require every link in documents {
    is_link(payment, reuse, link) == gives_order(payment, documents, link)
  }

  claim is_order_of(payment, documents, result)

  number = payment.order
    else documents.first_where(document => is_link(payment, reuse, document))?.purchase.order
    else return :unknown

  if documents.any(other => is_link(payment, reuse, other) and other.purchase.order != number) {
    return :in_doubt
  }

  prove every other in documents {
    if other.purchase.merchant == payment.merchant and other.purchase.order == number {
      orderless.has((other.purchase.transaction, other.date))
        == went_through(payment, documents, other)
    }
  }

  is_shared = documents.any(
    other => other.purchase.merchant == payment.merchant
      and other.purchase.order == number
      and not is_renumbered(payment, rivals, other)
      and match role_under(payment, record, other) {
        none => suggests_another_sale(payment, other)
          or orderless.has((other.purchase.transaction, other.date))
        some(:declined_try) => orderless.has((other.purchase.transaction, other.date))
        some(:fits | :other_payment | :vague_refund) => false
      }
  )

  :known(number, is_shared)
}

// How an order record accounts for a document that might otherwise be another purchase's.
type Role = fits | other_payment | vague_refund | declined_try

fn role_under(payment: Payment, record: Document?, document: Document) -> Role? {
  claim if record is not some(opened) or is_order_record(payment, opened) {
    (result == :fits) == fits_order(payment, record, document)
  }

  claim (result == :other_payment) == is_listed_payment(payment, record, document)
  claim (result == :vague_refund) == is_vague_refund(record, document)
  claim (result == :declined_try)
    == (document.details is :terminal(slip)
      and not slip.approved
      and not is_listed_payment(payment, record, document)
      and any listed in payments_over(record, document) { document.date <= listed.date })

  opened = try record
  :order(whole) = opened.details else return none
  stated = document.purchase
  if stated.merchant != opened.purchase.merchant or stated.order != opened.purchase.order {
    return none
  }

  if document.date < opened.date { return none }

  names_another = stated.transaction != payment.transaction
    and whole.payments.any(listed => stated.transaction == listed.transaction)
  is_in_currency = stated.currency is none or stated.currency == payment.currency
  match document.details {
    :terminal(_) if names_another and lists(whole, stated.transaction, document.date) =>
      :other_payment
    :terminal(slip)
      if not slip.approved and whole.payments.any(listed => document.date <= listed.date) =>
        :declined_try
    :refund(_) if stated.transaction is none and whole.payments.size > 1 => :vague_refund
    :receipt(_) | :delivery(_) | :refund(_) if names_another and is_in_currency => :fits
    :receipt(_) | :delivery(_) if contradiction(payment, document) is none | some(:wrong_date) =>
      :fits
    else => none
  }
}

// A document can contradict the payment and still come from the same sale.
fn suggests_another_sale(payment: Payment, document: Document) -> Bool {
  found = contradiction(payment, document) else return false
  match document.details {
    // Tries at a sale end when it's paid for, so one from a later day may be at another.
    :terminal(record) => record.approved or document.date > payment.date
    // This lets off a reprint. The date is checked last, so `wrong_date` means all else agrees.
    :receipt(receipt) => not (found == :wrong_date
      and document.date > payment.date
      and document.purchase.transaction == payment.transaction
      and receipt.total == payment.amount)
    :refund(_) | :delivery(_) | :order(_) => true
  }
}

// Returns why the document can't be taken to concern the purchase, or none if it does.
pub fn mismatch(dispute: Dispute, numbers: Numbers, document: Document) -> Mismatch? {
  payment = dispute.payment
  if numbers.listed.has_refund(payment, document) { return none }
  match role_under(payment, numbers.record, document) {
    some(:fits) if document.details is :receipt(_) and document.date > dispute.filed =>
      return :wrong_date
    some(:fits) => return none
    some(:other_payment) => return :other_payment
    some(:vague_refund) => return :payment_unknown
    some(:declined_try) | none => {}
  }

  stated = document.purchase
  order = numbers.order
  if is_renumbered(payment, numbers.rivals, document)
      and order is :known(number, _)
      and stated.order == number {
    if not numbers.rivals.orders.seen_by(stated.order, document.date) { return none }
    return if numbers.record is none { :other_transaction } else { :payment_unknown }
  }

  is_certain = not numbers.reuse.covers(payment, document)
  if is_certain and is_direct_refund(payment, document) {
    is_typo = stated.order is some(number) and numbers.is_anothers_order(number)
    return if is_typo { :other_order } else { none }
  }

  if contradiction(payment, document) is some(found) { return found }
  if not is_certain {
    is_tied_by_order = order is :known(number, false) and stated.order == number
    return if is_tied_by_order { none } else { :transaction_shared }
  }

  // An order record speaks for its whole order, so it's only as good as that number.
  if stated.transaction is not none and document.details is not :order(_) {
    return if stated.order is not none and order is :in_doubt { :order_in_doubt } else { none }
  }

  // A terminal record is of one transaction, which an order number doesn't pin down.
  if stated.order is none or document.details is :terminal(_) { return :no_link }
  match order {
    :unknown => :no_link
    :in_doubt => :order_in_doubt
    :known(number, _) if stated.order != number => :other_order
    :known(_, is_shared) => if is_shared { :order_shared } else { none }
  }
}

// Such a refund's order may be its own return number, so that contradicts nothing.
fn is_direct_refund(payment: Payment, document: Document) -> Bool {
  claim result == refunds_payment(payment, document)

  document.details is :refund(_)
    and document.purchase.transaction == payment.transaction
    and contradiction(Payment { ..payment, order: none }, document) is none
}

// Whether another transaction paid for the order, and something gives this payment a different one.
fn Numbers.is_anothers_order(self, number: Name) -> Bool {
  @paid_elsewhere.has(number) and match @order {
    :unknown => false
    :in_doubt => true
    :known(ours, _) => ours != number
  }
}

// Whether the document ties an order number to the payment.
pub fn is_link(payment: Payment, reuse: Reuse, document: Document) -> Bool {
  claim result
    == (names_both(payment, document)
      and document.details is not :refund(_)
      and not reuse.covers(payment, document))

  names_transaction(document)
    and document.purchase.order is not none
    and document.details is not :refund(_)
    and contradiction(payment, document) is none
    and not reuse.covers(payment, document)
}

// Whether it takes another document to show that this one concerns the payment.
pub fn needs_link(payment: Payment, document: Document) -> Bool {
  payment.order is none and match document.details {
    :refund(_) => document.purchase.transaction != payment.transaction
    else => not names_transaction(document)
  }
}

// An order record names its transactions in its list of payments.
fn names_transaction(document: Document) -> Bool {
  document.purchase.transaction is not none or document.details is :order(_)
}

pub fn is_fitting_record(payment: Payment, document: Document) -> Bool {
  claim result == is_order_record(payment, document)

  document.details is :order(_) and contradiction(payment, document) is none
}

fn contradiction(payment: Payment, document: Document) -> Mismatch? {
  claim (result is none) == agrees(payment, document)

  stated = document.purchase
  if stated.merchant != payment.merchant { return :other_merchant }
  if stated.transaction is some(number) and number != payment.transaction {
    return :other_transaction
  }

  if stated.card is some(card) and card != payment.card { return :other_card }
  if stated.currency is some(code) and code != payment.currency { return :other_currency }
  if stated.order is some(order) and payment.order is some(ours) and order != ours {
    return :other_order
  }

  match document.details {
    :terminal(_) | :receipt(_) if document.date != payment.date => :wrong_date
    :refund(_) | :delivery(_) if document.date < payment.date => :wrong_date
    :order(record) if not lists(record, payment.transaction, payment.date) => :no_link
    else => none
  }
}

fn lists(record: OrderRecord, transaction: Name?, day: time.Date) -> Bool {
  record.payments.any(listed => transaction == listed.transaction and day == listed.date)
}

// No document of another purchase gets in, and none of this purchase's is left out.
pub proof fn matching_is_exact(dispute: Dispute, documents: [Document], document: Document) {
  require documents.has(document)

  claim (mismatch(dispute, Numbers.of(dispute.payment, documents), document) is none)
    == belongs(dispute, documents, document)

  spec payment = dispute.payment
  spec numbers = Numbers.of(payment, documents)
  prove numbers.listed.has_refund(payment, document)
    == refunds_listed_payment(payment, documents, numbers.record, document)
  prove numbers.reuse.covers(payment, document) == is_uncertain(payment, documents, document)
  prove if is_strangers(payment, documents, document) {
    not belongs(dispute, documents, document)
  } by {
    stranger_is_left_out(dispute, documents, document)
  }

  prove if is_listed_payment(payment, numbers.record, document) {
    not belongs(dispute, documents, document)
  }
}

// Whether the document records no sale besides the disputed one, so that it says nothing new.
pub spec fn is_noise(payment: Payment, documents: [Document], document: Document) -> Bool {
  (is_reprint(payment, document)
      and not fits_order(payment, trusted_record(payment, documents), document))
    or (is_failed_try(payment, documents, document)
      and document.purchase.transaction is some(number)
      and number != payment.transaction)
}

// Every document is matched as it would be if the records had no noise.
pub proof fn noise_changes_nothing(dispute: Dispute, documents: [Document], document: Document) {
  spec payment = dispute.payment
  spec rest = documents.filter(other => not is_noise(payment, documents, other))

  claim mismatch(dispute, Numbers.of(payment, documents), document)
    == mismatch(dispute, Numbers.of(payment, rest), document)

  noise_shares_no_number(payment, documents)
  noise_casts_no_doubt(payment, documents)
  noise_is_no_rival(payment, documents)
  approvals_decide(payment, documents, rest)
  prove every one in documents {
    if gives_order(payment, documents, one) { rest.has(one) }
  }

  prove is_order_of(payment, documents, Numbers.of(payment, rest).order)
  prove Numbers.of(payment, documents).order == Numbers.of(payment, rest).order
  spec noisy = Numbers.of(payment, documents)
  spec quiet = Numbers.of(payment, rest)
  prove noisy.record == quiet.record
  prove noisy.listed.has_refund(payment, document) == quiet.listed.has_refund(payment, document)
  prove noisy.reuse.covers(payment, document) == quiet.reuse.covers(payment, document)
  prove is_renumbered(payment, noisy.rivals, document)
    == is_renumbered(payment, quiet.rivals, document)
  prove noisy.rivals.orders.seen_by(document.purchase.order, document.date)
    == quiet.rivals.orders.seen_by(document.purchase.order, document.date)
  prove every order: Text {
    noisy.paid_elsewhere.has(order) == quiet.paid_elsewhere.has(order)
  }
}

// Nor does noise change which documents are uncertain.
pub proof fn noise_shares_no_number(payment: Payment, documents: [Document]) {
  spec rest = documents.filter(other => not is_noise(payment, documents, other))

  claim identical(Reuse.of(payment, documents), Reuse.of(payment, rest))

  noise_is_no_link(payment, documents)
  strangers_orders_stay(payment, documents, documents)

  // Only an approved record shares the number, and none of those is noise.
  prove every one in documents {
    if shares_transaction(payment, documents, one) { rest.has(one) }
  }
}
