// Decides which documents concern the disputed purchase.
//
// belonging.stet defines that, and says why. The code here gathers what it needs in a few passes
// over the case, and a test that has a definition's name is proved to give that one's answer.
part proofs/matching

import time
import ./belonging
import ./first_days { FirstDays }
import ./records { Dispute, Document, Name, OrderRecord, Payment }

pub table Mismatch   | explanation: Str {
  other_merchant     | "it's from another merchant"
  other_transaction  | "it's for another transaction"
  other_card         | "it's for another card"
  other_currency     | "it's in another currency"
  other_order        | "it's for another order"
  wrong_date         | "its date doesn't fit the payment's"
  no_link            | "nothing ties it to the payment"
  order_in_doubt     | "the payment's documents disagree on its order"
  order_shared       | "its order number is also used by another purchase"
  transaction_shared | "its transaction number is also used by another purchase"
  other_payment      | "it's for another payment of this order"
  payment_unknown    | "it doesn't say which payment was refunded"
}

// What's known of the other payments that had this one's transaction number.
pub type Reuse {
  since: time.Date?,
  on_card_since: time.Date?,    // leaves out the records that have another card
  strangers_orders: Set<Text>,  // those that other cards paid for on the payment's day
}

pub fn Reuse.of(payment: Payment, documents: [Document]) -> Reuse {
  claim every document: Document {
    result.is_uncertain(payment, document) == belonging.is_uncertain(payment, documents, document)
  }

  strangers_orders = Set.of(documents.filter_map(document => strangers_order(payment, document)))
  Reuse {
    since: first_reuse(payment, strangers_orders, documents, false),
    on_card_since: first_reuse(payment, strangers_orders, documents, true),
    strangers_orders,
  }
}

fn strangers_order(payment: Payment, document: Document) -> Text? {
  :terminal(record) = document.details else return none
  if not record.approved or contradiction(payment, document) != :other_card { return none }
  if document.purchase.transaction is none or document.date != payment.date { return none }
  try document.purchase.order
}

fn is_strangers_receipt(payment: Payment, strangers_orders: Set<Text>, document: Document) -> Bool {
  document.details is :receipt(_)
    and payment.order is none
    and document.purchase.card is none
    and document.purchase.transaction == payment.transaction
    and contradiction(payment, document) is none
    and document.purchase.order is some(order)
    and strangers_orders.has(order)
}

// With `on_card`, the records that have another card are left out.
fn first_reuse(
  payment: Payment,
  strangers_orders: Set<Text>,
  documents: [Document],
  on_card: Bool,
) -> time.Date? {
  proved require every one in documents {
    is_strangers_receipt(payment, strangers_orders, one)
      == belonging.is_strangers(payment, documents, one)
  }

  claim every other in documents {
    if belonging.counts_against(payment, documents, other, on_card) {
      result is some(day) and day <= other.date
    }
  }

  claim result is none or any other in documents {
    belonging.counts_against(payment, documents, other, on_card) and result == other.date
  }

  linked =
    documents.first_where(link => is_firm_link(payment, strangers_orders, link))?.purchase.order
  has_two = documents.any(
    link => is_firm_link(payment, strangers_orders, link) and link.purchase.order != linked
  )

  var first: time.Date? = none
  for other in documents {
    order = other.purchase.order
    has_other_order = order is not none and linked is not none and (has_two or order != linked)
    prove has_other_order == belonging.differs_from_link(payment, documents, other)
    if not shares_transaction(payment, other, has_other_order) { continue }
    if on_card and contradiction(payment, other) == :other_card { continue }
    if first is some(day) and day <= other.date { continue }
    first = other.date
  }

  first
}

// Parcels are left out, since whether one is a link depends on whether the number was reused.
fn is_firm_link(payment: Payment, strangers_orders: Set<Text>, document: Document) -> Bool {
  claim every documents: [Document] {
    if is_strangers_receipt(payment, strangers_orders, document)
        == belonging.is_strangers(payment, documents, document) {
      result == belonging.is_firm_link(payment, documents, document)
    }
  }

  document.details is not :refund(_) | :delivery(_)
    and names_transaction(document)
    and document.purchase.order is not none
    and contradiction(payment, document) is none
    and not is_strangers_receipt(payment, strangers_orders, document)
}

fn shares_transaction(payment: Payment, document: Document, has_other_order: Bool) -> Bool {
  :terminal(record) = document.details else return false
  if not record.approved or document.purchase.transaction != payment.transaction { return false }
  match contradiction(payment, document) {
    none | some(:other_merchant) => false
    // The payment itself may have been recorded again, as in the next day's batch.
    some(:wrong_date) => record.amount != payment.amount or has_other_order
    some(_) => true
  }
}

// Whether the document is uncertain, as its transaction number may mean one of those payments.
pub fn Reuse.is_uncertain(self, payment: Payment, document: Document) -> Bool {
  if is_strangers_receipt(payment, @strangers_orders, document) { return true }
  since = if document.purchase.card == payment.card { @on_card_since } else { @since }
  since is some(day)
    and document.date >= day
    and document.details is :refund(_) | :delivery(_)
    and document.purchase.transaction == payment.transaction
}

// The shop's other transactions that were approved with no order, and their days.
type Orderless = Set<(Name?, time.Date)>

spec fn is_orderless_of(payment: Payment, documents: [Document], orderless: Orderless) -> Bool {
  every key: (Name?, time.Date) {
    orderless.has(key) == any one in documents {
      belonging.is_approved_elsewhere(payment, one)
        and one.purchase.order is none
        and key.0 == one.purchase.transaction
        and key.1 == one.date
    }
  }
}

fn find_orderless(payment: Payment, documents: [Document]) -> Orderless {
  claim is_orderless_of(payment, documents, result)

  var orderless = Set<(Name?, time.Date)>()
  for at, other in documents {
    invariant is_orderless_of(payment, documents[..at], orderless)

    if other.purchase.order is none and is_approved_elsewhere(payment, other) {
      _ = orderless.add((other.purchase.transaction, other.date))
    }
  }

  orderless
}

// The shop's transactions that were approved only on other cards than the payment's, and their
// days.
type OtherCards = Set<(Name?, time.Date)>

fn find_other_cards(payment: Payment, documents: [Document]) -> OtherCards {
  claim every key: (Name?, time.Date) {
    result.has(key) == belonging.was_on_other_cards(payment, documents, key.0, key.1)
  }

  var on_card = OtherCards(), elsewhere = OtherCards()
  for at, other in documents {
    invariant every key: (Name?, time.Date) {
      on_card.has(key)
        == (key.0 is not none and any one in documents[..at] {
          belonging.is_approved_on_card(payment, one)
            and one.purchase.transaction == key.0
            and one.date == key.1
        })
    }

    invariant every key: (Name?, time.Date) {
      elsewhere.has(key)
        == (key.0 is not none and any one in documents[..at] {
          belonging.is_approved_on_other_card(payment, one)
            and one.purchase.transaction == key.0
            and one.date == key.1
        })
    }

    :terminal(record) = other.details else continue
    stated = other.purchase
    if not record.approved or stated.merchant != payment.merchant { continue }
    if stated.transaction is none or stated.card is none { continue }
    key = (stated.transaction, other.date)
    _ = if stated.card == payment.card { on_card.add(key) } else { elsewhere.add(key) }
  }

  elsewhere.difference(on_card)
}

// The numbers of the shop's other payments that a refund to the payment's card could be for.
type Rivals { transactions: FirstDays, orders: FirstDays }

spec fn are_rivals_of(payment: Payment, documents: [Document], rivals: Rivals) -> Bool {
  every refund: Document {
    rivals.has_own_number(payment, refund) == belonging.has_own_number(payment, documents, refund)
      and rivals.has_rival(refund) == belonging.has_rival(payment, documents, refund)
  }
}

fn Rivals.of(payment: Payment, orderless: Orderless, documents: [Document]) -> Rivals {
  proved require is_orderless_of(payment, documents, orderless)
  claim are_rivals_of(payment, documents, result)

  other_cards = find_other_cards(payment, documents)
  var transactions = FirstDays.new(), orders = FirstDays.new()
  for at, document in documents {
    invariant every number: Name? {
      every day: time.Date {
        transactions.seen_by(number, day) == any one in documents[..at] {
          belonging.shows_rival(payment, documents, one)
            and one.date <= day
            and belonging.has_transaction(one, number)
        }
      }
    }

    invariant every number: Name? {
      every day: time.Date {
        orders.seen_by(number, day)
          == (number is not none and any one in documents[..at] {
            belonging.shows_rival(payment, documents, one)
              and one.date <= day
              and one.purchase.order == number
          })
      }
    }

    prove shows_rival(payment, orderless, other_cards, document)
      == belonging.shows_rival(payment, documents, document)
    if not shows_rival(payment, orderless, other_cards, document) { continue }
    orders.add(document.purchase.order, document.date)
    add_transactions(edit transactions, document)
  }

  Rivals { transactions, orders }
}

fn add_transactions(edit seen: FirstDays, document: Document) {
  claim every number: Name? {
    every day: time.Date {
      seen.seen_by(number, day)
        == ((old seen).seen_by(number, day)
          or (document.date <= day and belonging.has_transaction(document, number)))
    }
  }

  seen.add(document.purchase.transaction, document.date)
  :order(record) = document.details else return
  spec before = seen
  for at, listed in record.payments {
    invariant every number: Name? {
      every day: time.Date {
        seen.seen_by(number, day)
          == (before.seen_by(number, day)
            or (document.date <= day
              and any one in record.payments[..at] { number == one.transaction }))
      }
    }

    seen.add(listed.transaction, document.date)
  }
}

fn shows_rival(
  payment: Payment,
  orderless: Orderless,
  other_cards: OtherCards,
  document: Document,
) -> Bool {
  stated = document.purchase
  if stated.merchant != payment.merchant { return false }
  is_elsewhere = other_cards.has((stated.transaction, document.date))
  is_other_card = if stated.card is some(card) { card != payment.card } else { is_elsewhere }
  match document.details {
    :terminal(record) if record.approved => not is_other_card
      and if stated.transaction == payment.transaction {
        shares_transaction(payment, document, has_other_order: false)
      } else {
        contradiction(payment, document) is not none
      }
    :receipt(_) => not is_other_card and contradiction(payment, document) == :other_transaction
    :order(record) => record.payments.any(
      listed => (listed.transaction != payment.transaction or listed.date != payment.date)
        and (record.payments.size > 1
          or stated.card == payment.card
          or not other_cards.has((listed.transaction, listed.date)))
    )
    :terminal(_) | :refund(_) | :delivery(_) => stated.order is not none
      and orderless.has((stated.transaction, document.date))
      and not is_elsewhere
  }
}

// Whether the document is a refund to the payment's card, under a number of its own.
fn Rivals.has_own_number(self, payment: Payment, document: Document) -> Bool {
  stated = document.purchase
  document.details is :refund(_)
    and contradiction(payment, document) == :other_transaction
    and stated.card == payment.card
    and (stated.currency is none or stated.currency == payment.currency)
    and document.date >= payment.date
    and not @transactions.seen_by(stated.transaction, document.date)
}

// Whether another payment had the refund's order by then.
fn Rivals.has_rival(self, refund: Document) -> Bool {
  @orders.seen_by(refund.purchase.order, refund.date)
}

// The transactions that the order record lists, and those that were approved for something else.
type Listed { paid: FirstDays, belied: FirstDays }

spec fn is_listed_of(
  payment: Payment,
  documents: [Document],
  record: Document?,
  listed: Listed,
) -> Bool {
  every refund: Document {
    listed.refunds_listed_payment(payment, refund)
      == belonging.refunds_listed_payment(payment, documents, record, refund)
  }
}

fn Listed.of(payment: Payment, record: Document?, documents: [Document]) -> Listed {
  claim is_listed_of(payment, documents, record, result)

  var paid = FirstDays.new(), belied = FirstDays.new()
  if record is some(opened) and opened.details is :order(whole) {
    var days = Set<(Name?, time.Date)>()
    for at, one in whole.payments {
      invariant every number: Name? {
        every day: time.Date {
          paid.seen_by(number, day) == any listed in whole.payments[..at] {
            number == listed.transaction and listed.date <= day
          }
        }
      }

      invariant every key: (Name?, time.Date) {
        days.has(key) == any listed in whole.payments[..at] {
          key.0 == listed.transaction and key.1 == listed.date
        }
      }

      paid.add(one.transaction, one.date)
      _ = days.add((one.transaction, one.date))
    }

    for at, other in documents {
      invariant every number: Name? {
        every day: time.Date {
          belied.seen_by(number, day) == any one in documents[..at] {
            belonging.belies_record(payment, opened, one)
              and one.purchase.transaction == number
              and one.date <= day
          }
        }
      }

      stated = other.purchase
      if is_approved_elsewhere(payment, other)
          and ((stated.order is not none and stated.order != opened.purchase.order)
            or not days.has((stated.transaction, other.date))) {
        belied.add(stated.transaction, other.date)
      }
    }
  }

  Listed { paid, belied }
}

// Whether the document is another listed payment's refund, though it names no order.
fn Listed.refunds_listed_payment(self, payment: Payment, document: Document) -> Bool {
  stated = document.purchase
  document.details is :refund(_)
    and stated.order is none
    and contradiction(payment, document) == :other_transaction
    and (stated.currency is none or stated.currency == payment.currency)
    and @paid.seen_by(stated.transaction, document.date)
    and not @belied.seen_by(stated.transaction, document.date)
}

// What a case's documents show about the payment's order number.
type Order = unknown | in_doubt | known(number: Name, is_shared: Bool)

spec fn is_order_of(payment: Payment, documents: [Document], order: Order) -> Bool {
  match order {
    :unknown => payment.order is none
      and not documents.any(link => belonging.is_link(payment, documents, link))
    :in_doubt => payment.order is none and any one in documents {
      any other in documents {
        belonging.is_link(payment, documents, one)
          and belonging.is_link(payment, documents, other)
          and one.purchase.order != other.purchase.order
      }
    }
    :known(number, is_shared) => belonging.was_for(payment, documents, number)
      and is_shared == belonging.is_used_elsewhere(payment, documents, number)
  }
}

// What they show about the numbers that could tie a document to the payment.
pub type Numbers {
  pub readonly reuse: Reuse,
  rivals: Rivals,
  order: Order,
  record: Document?,  // the order record, unless it's set aside
  listed: Listed,
  paid_elsewhere: Set<Text>,  // the orders that the shop's other transactions were approved for
}

pub fn Numbers.of(payment: Payment, documents: [Document]) -> Numbers {
  claim identical(result.reuse, Reuse.of(payment, documents))
  claim every document: Document {
    result.reuse.is_uncertain(payment, document)
      == belonging.is_uncertain(payment, documents, document)
  }

  claim are_rivals_of(payment, documents, result.rivals)
  claim is_order_of(payment, documents, result.order)
  claim result.record == belonging.trusted_record(payment, documents)
  claim is_listed_of(payment, documents, result.record, result.listed)
  claim every order: Text {
    result.paid_elsewhere.has(order) == documents.any(
      other => belonging.is_approved_elsewhere(payment, other) and other.purchase.order == order
    )
  }

  var paid_elsewhere = Set<Text>()
  for document in documents {
    if is_approved_elsewhere(payment, document) and document.purchase.order is some(order) {
      _ = paid_elsewhere.add(order)
    }
  }

  reuse = Reuse.of(payment, documents)
  fitting = copy documents.first_where(document => is_fitting_record(payment, document))
  orderless = find_orderless(payment, documents)
  rivals = Rivals.of(payment, orderless, documents)
  order = find_order(payment, reuse, orderless, rivals, fitting, documents)
  record = if order is :known(_, false) { fitting } else { none }
  listed = Listed.of(payment, record, documents)
  Numbers { reuse, rivals, order, record, listed, paid_elsewhere }
}

fn is_approved_elsewhere(payment: Payment, document: Document) -> Bool {
  claim result == belonging.is_approved_elsewhere(payment, document)

  document.details is :terminal(record)
    and record.approved
    and contradiction(payment, document) == :other_transaction
}

fn find_order(
  payment: Payment,
  reuse: Reuse,
  orderless: Orderless,
  rivals: Rivals,
  record: Document?,
  documents: [Document],
) -> Order {
  proved require is_orderless_of(payment, documents, orderless)
  proved require are_rivals_of(payment, documents, rivals)
  proved require record == belonging.fitting_record(payment, documents)
  proved require every link in documents {
    is_link(payment, reuse, link) == belonging.is_link(payment, documents, link)
  }

  claim is_order_of(payment, documents, result)

  number = payment.order
    else documents.first_where(document => is_link(payment, reuse, document))?.purchase.order
    else return :unknown

  if documents.any(other => is_link(payment, reuse, other) and other.purchase.order != number) {
    return :in_doubt
  }

  prove every other in documents {
    if other.purchase.merchant == payment.merchant and other.purchase.order == number {
      orderless.has((other.purchase.transaction, other.date))
        == belonging.went_through(payment, documents, other)
    }
  }

  is_shared = documents.any(
    other => other.purchase.merchant == payment.merchant
      and other.purchase.order == number
      and not rivals.has_own_number(payment, other)
      and match role_under(payment, record, other) {
        none => suggests_another_sale(payment, other)
          or orderless.has((other.purchase.transaction, other.date))
        some(:declined_try) => orderless.has((other.purchase.transaction, other.date))
        some(:fits | :other_payment | :vague_refund) => false
      }
  )

  :known(number, is_shared)
}

// How an order record accounts for a document that might otherwise be another purchase's.
type Role = fits | other_payment | vague_refund | declined_try

fn role_under(payment: Payment, record: Document?, document: Document) -> Role? {
  claim if record is not some(opened) or belonging.is_fitting_record(payment, opened) {
    (result == :fits) == belonging.fits_order(payment, record, document)
  }

  claim (result == :other_payment) == belonging.is_listed_payment(payment, record, document)
  claim (result == :vague_refund) == belonging.is_vague_refund(record, document)
  claim (result == :declined_try)
    == (document.details is :terminal(slip)
      and not slip.approved
      and not belonging.is_listed_payment(payment, record, document)
      and any listed in belonging.payments_over(record, document) { document.date <= listed.date })

  opened = try record
  :order(whole) = opened.details else return none
  stated = document.purchase
  if stated.merchant != opened.purchase.merchant or stated.order != opened.purchase.order {
    return none
  }

  if document.date < opened.date { return none }

  names_another = stated.transaction != payment.transaction
    and whole.payments.any(listed => stated.transaction == listed.transaction)
  is_in_currency = stated.currency is none or stated.currency == payment.currency
  match document.details {
    :terminal(_) if names_another and lists(whole, stated.transaction, document.date) =>
      :other_payment
    :terminal(slip)
      if not slip.approved and whole.payments.any(listed => document.date <= listed.date) =>
        :declined_try
    :refund(_) if stated.transaction is none and whole.payments.size > 1 => :vague_refund
    :receipt(_) | :delivery(_) | :refund(_) if names_another and is_in_currency => :fits
    :receipt(_) | :delivery(_) if contradiction(payment, document) is none | some(:wrong_date) =>
      :fits
    else => none
  }
}

// A document can contradict the payment and still come from the same sale.
fn suggests_another_sale(payment: Payment, document: Document) -> Bool {
  found = contradiction(payment, document) else return false
  match document.details {
    // Tries at a sale end when it's paid for, so one from a later day may be at another.
    :terminal(record) => record.approved or document.date > payment.date
    // This lets off a reprint. The date is checked last, so `wrong_date` means all else agrees.
    :receipt(receipt) => not (found == :wrong_date
      and document.date > payment.date
      and document.purchase.transaction == payment.transaction
      and receipt.total == payment.amount)
    :refund(_) | :delivery(_) | :order(_) => true
  }
}

// Returns why the document can't be taken to concern the purchase, or none if it does.
pub fn mismatch(dispute: Dispute, numbers: Numbers, document: Document) -> Mismatch? {
  payment = dispute.payment
  if numbers.listed.refunds_listed_payment(payment, document) { return none }
  match role_under(payment, numbers.record, document) {
    some(:fits) if document.details is :receipt(_) and document.date > dispute.filed =>
      return :wrong_date
    some(:fits) => return none
    some(:other_payment) => return :other_payment
    some(:vague_refund) => return :payment_unknown
    some(:declined_try) | none => {}
  }

  stated = document.purchase
  order = numbers.order
  if numbers.rivals.has_own_number(payment, document)
      and order is :known(number, _)
      and stated.order == number {
    if not numbers.rivals.has_rival(document) { return none }
    return if numbers.record is none { :other_transaction } else { :payment_unknown }
  }

  is_certain = not numbers.reuse.is_uncertain(payment, document)
  if is_certain and is_direct_refund(payment, document) {
    return if numbers.is_mistyped(document) { :other_order } else { none }
  }

  if contradiction(payment, document) is some(found) { return found }
  if not is_certain {
    is_tied_by_order = order is :known(number, false) and stated.order == number
    return if is_tied_by_order { none } else { :transaction_shared }
  }

  // An order record speaks for its whole order, so it's only as good as that number.
  if stated.transaction is not none and document.details is not :order(_) {
    return if stated.order is not none and order is :in_doubt { :order_in_doubt } else { none }
  }

  // A terminal record is of one transaction, which an order number doesn't pin down.
  if stated.order is none or document.details is :terminal(_) { return :no_link }
  match order {
    :unknown => :no_link
    :in_doubt => :order_in_doubt
    :known(number, _) if stated.order != number => :other_order
    :known(_, is_shared) => if is_shared { :order_shared } else { none }
  }
}

// Such a refund's order may be its own return number, so that contradicts nothing.
fn is_direct_refund(payment: Payment, document: Document) -> Bool {
  claim result == belonging.is_direct_refund(payment, document)

  document.details is :refund(_)
    and document.purchase.transaction == payment.transaction
    and contradiction(Payment { ..payment, order: none }, document) is none
}

// Whether another transaction paid for the refund's order, and this payment is given another.
fn Numbers.is_mistyped(self, refund: Document) -> Bool {
  refund.purchase.order is some(number) and @paid_elsewhere.has(number) and match @order {
    :unknown => false
    :in_doubt => true
    :known(ours, _) => ours != number
  }
}

// Whether the document ties an order number to the payment.
pub fn is_link(payment: Payment, reuse: Reuse, document: Document) -> Bool {
  claim result
    == (belonging.names_both(payment, document)
      and document.details is not :refund(_)
      and not reuse.is_uncertain(payment, document))

  names_transaction(document)
    and document.purchase.order is not none
    and document.details is not :refund(_)
    and contradiction(payment, document) is none
    and not reuse.is_uncertain(payment, document)
}

// Whether it takes another document to show that this one concerns the payment.
pub fn needs_link(payment: Payment, document: Document) -> Bool {
  payment.order is none and match document.details {
    :refund(_) => document.purchase.transaction != payment.transaction
    else => not names_transaction(document)
  }
}

// An order record names its transactions in its list of payments.
fn names_transaction(document: Document) -> Bool {
  document.purchase.transaction is not none or document.details is :order(_)
}

pub fn is_fitting_record(payment: Payment, document: Document) -> Bool {
  claim result == belonging.is_fitting_record(payment, document)

  document.details is :order(_) and contradiction(payment, document) is none
}

fn contradiction(payment: Payment, document: Document) -> Mismatch? {
  claim (result is none) == belonging.agrees(payment, document)

  stated = document.purchase
  if stated.merchant != payment.merchant { return :other_merchant }
  if stated.transaction is some(number) and number != payment.transaction {
    return :other_transaction
  }

  if stated.card is some(card) and card != payment.card { return :other_card }
  if stated.currency is some(code) and code != payment.currency { return :other_currency }
  if stated.order is some(order) and payment.order is some(ours) and order != ours {
    return :other_order
  }

  match document.details {
    :terminal(_) | :receipt(_) if document.date != payment.date => :wrong_date
    :refund(_) | :delivery(_) if document.date < payment.date => :wrong_date
    :order(record) if not lists(record, payment.transaction, payment.date) => :no_link
    else => none
  }
}

fn lists(record: OrderRecord, transaction: Name?, day: time.Date) -> Bool {
  record.payments.any(listed => transaction == listed.transaction and day == listed.date)
}
