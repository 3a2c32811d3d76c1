// Decides which documents concern the disputed purchase.
//
// belonging.stet defines that, and says why. The code here gathers what it needs in a few passes
// over the case, and a test that has a definition's name is proved to give that one's answer.
part matching/approvals, matching/links, matching/listed, matching/order, matching/reuse
part matching/rivals
part proofs/matching

import time
import ./belonging
import ./first_days { FirstDays }
import ./records { Dispute, Document, ListedPayment, Name, OrderRecord, Payment }

pub table Mismatch   | explanation: Str {
  other_merchant     | "it's from another merchant"
  other_transaction  | "it's for another transaction"
  other_card         | "it's for another card"
  other_currency     | "it's in another currency"
  other_order        | "it's for another order"
  wrong_date         | "its date doesn't fit the payment's"
  no_link            | "nothing ties it to the payment"
  order_in_doubt     | "the payment's documents disagree on its order"
  order_shared       | "its order number is also used by another purchase"
  transaction_shared | "its transaction number is also used by another purchase"
  other_payment      | "it's for another payment of this order"
  payment_unknown    | "it doesn't say which payment was refunded"
}

// What a case's documents show about the numbers that could tie a document to the payment.
pub type Numbers {
  pub readonly links: Links,
  rivals: Rivals,
  order: Order,
  record: Document?,  // the order record, unless it's set aside
  listed: Listed,
  paid_elsewhere: Set<Text>,  // the orders that the shop's other transactions were approved for
}

pub fn Numbers.of(payment: Payment, documents: [Document]) -> Numbers {
  claim Links.of(payment, documents) returns _
  claim identical(result.links, Links.of(payment, documents))
  claim are_links_of(payment, documents, result.links)
  claim every document: Document {
    result.links.is_link(payment, document) == belonging.is_link(payment, documents, document)
  }

  claim are_rivals_of(payment, documents, result.rivals)
  claim is_order_of(payment, documents, result.order)
  claim result.record == belonging.trusted_record(payment, documents)
  claim is_listed_of(payment, documents, result.record, result.listed)
  claim every order: Text {
    result.paid_elsewhere.has(order) == documents.any(
      other => belonging.is_approved_elsewhere(payment, other) and other.purchase.order == order
    )
  }

  var paid_elsewhere = Set<Text>()
  for document in documents {
    if is_approved_elsewhere(payment, document) and document.purchase.order is some(order) {
      _ = paid_elsewhere.add(order)
    }
  }

  links = Links.of(payment, documents)
  fitting = copy documents.first_where(document => is_fitting_record(payment, document))
  orderless = find_orderless(payment, documents)
  rivals = Rivals.of(payment, orderless, documents)
  order = find_order(payment, links, orderless, rivals, fitting, documents)
  record = if order is :known(_, false) { fitting } else { none }
  listed = Listed.of(payment, record, documents)
  Numbers { links, rivals, order, record, listed, paid_elsewhere }
}

// Returns why the document can't be taken to concern the purchase, or none if it does.
pub fn mismatch(dispute: Dispute, numbers: Numbers, document: Document) -> Mismatch? {
  payment = dispute.payment
  if numbers.links.other_card_orders.is_other_cards_receipt(payment, document) {
    return :transaction_shared
  }

  if numbers.listed.refunds_listed_payment(payment, document) { return none }
  match role_under(payment, numbers.record, document) {
    some(:fits) if document.details is :receipt(_) and document.date > dispute.filed =>
      return :wrong_date
    some(:fits) => return none
    some(:other_payment) => return :other_payment
    some(:vague_refund) => return :payment_unknown
    some(:declined_try) | none => {}
  }

  stated = document.purchase
  order = numbers.order
  if numbers.rivals.has_own_number(payment, document)
      and order is :known(number, _)
      and stated.order == number {
    if not numbers.rivals.has_rival(document) { return none }
    return if numbers.record is none { :other_transaction } else { :payment_unknown }
  }

  is_certain = not numbers.links.reuse.is_uncertain(payment, document)
  if is_certain and is_direct_refund(payment, document) {
    return if numbers.is_mistyped(document) { :other_order } else { none }
  }

  if contradiction(payment, document) is some(found) { return found }
  if not is_certain {
    is_tied_by_order = order is :known(number, false) and stated.order == number
    return if is_tied_by_order { none } else { :transaction_shared }
  }

  // An order record speaks for its whole order, so it's only as good as that number.
  if stated.transaction is not none and document.details is not :order(_) {
    return if stated.order is not none and order is :in_doubt { :order_in_doubt } else { none }
  }

  // A terminal record is of one transaction, which an order number doesn't pin down.
  if stated.order is none or document.details is :terminal(_) { return :no_link }
  match order {
    :unknown => :no_link
    :in_doubt => :order_in_doubt
    :known(number, _) if stated.order != number => :other_order
    :known(_, is_shared) => if is_shared { :order_shared } else { none }
  }
}

// Such a refund's order may be its own return number, so that contradicts nothing.
fn is_direct_refund(payment: Payment, document: Document) -> Bool {
  claim result == belonging.is_direct_refund(payment, document)

  document.details is :refund(_)
    and document.purchase.transaction == payment.transaction
    and contradiction(Payment { ..payment, order: none }, document) is none
}

// Whether another transaction paid for the refund's order, and this payment is given another.
fn Numbers.is_mistyped(self, refund: Document) -> Bool {
  refund.purchase.order is some(number) and @paid_elsewhere.has(number) and match @order {
    :unknown => false
    :in_doubt => true
    :known(ours, _) => ours != number
  }
}

// Whether it takes another document to show that this one concerns the payment.
pub fn needs_link(payment: Payment, document: Document) -> Bool {
  payment.order is none and match document.details {
    :refund(_) => document.purchase.transaction != payment.transaction
    else => not names_transaction(document)
  }
}

// An order record names its transactions in its list of payments.
fn names_transaction(document: Document) -> Bool {
  document.purchase.transaction is not none or document.details is :order(_)
}

pub fn is_fitting_record(payment: Payment, document: Document) -> Bool {
  claim result == belonging.is_fitting_record(payment, document)

  document.details is :order(_) and contradiction(payment, document) is none
}

fn contradiction(payment: Payment, document: Document) -> Mismatch? {
  claim (result is none) == belonging.agrees(payment, document)

  stated = document.purchase
  if stated.merchant != payment.merchant { return :other_merchant }
  if stated.transaction is some(number) and number != payment.transaction {
    return :other_transaction
  }

  if stated.card is some(card) and card != payment.card { return :other_card }
  if stated.currency is some(code) and code != payment.currency { return :other_currency }
  if stated.order is some(order) and payment.order is some(ours) and order != ours {
    return :other_order
  }

  match document.details {
    :terminal(_) | :receipt(_) if document.date != payment.date => :wrong_date
    :refund(_) | :delivery(_) if document.date < payment.date => :wrong_date
    :order(record) if not lists(record, payment.transaction, payment.date) => :no_link
    else => none
  }
}

fn lists(record: OrderRecord, transaction: Name?, day: time.Date) -> Bool {
  record.payments.any(listed => transaction == listed.transaction and day == listed.date)
}
