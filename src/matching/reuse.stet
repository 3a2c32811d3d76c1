// Finds from which day the payment's transaction number may mean another payment.
part of matching

// What's known of the other payments that had this one's transaction number.
pub type Reuse {
  since: time.Date?,
  on_card_since: time.Date?,    // leaves out the records that have another card
  strangers_orders: Set<Text>,  // those that other cards paid for on the payment's day
}

pub fn Reuse.of(payment: Payment, documents: [Document]) -> Reuse {
  claim every document: Document {
    result.is_uncertain(payment, document) == belonging.is_uncertain(payment, documents, document)
  }

  strangers_orders = Set.of(documents.filter_map(document => strangers_order(payment, document)))
  Reuse {
    since: first_reuse(payment, strangers_orders, documents, false),
    on_card_since: first_reuse(payment, strangers_orders, documents, true),
    strangers_orders,
  }
}

fn strangers_order(payment: Payment, document: Document) -> Text? {
  :terminal(record) = document.details else return none
  if not record.approved or contradiction(payment, document) != :other_card { return none }
  if document.purchase.transaction is none or document.date != payment.date { return none }
  try document.purchase.order
}

fn is_strangers_receipt(payment: Payment, strangers_orders: Set<Text>, document: Document) -> Bool {
  document.details is :receipt(_)
    and payment.order is none
    and document.purchase.card is none
    and document.purchase.transaction == payment.transaction
    and contradiction(payment, document) is none
    and document.purchase.order is some(order)
    and strangers_orders.has(order)
}

// With `on_card`, the records that have another card are left out.
fn first_reuse(
  payment: Payment,
  strangers_orders: Set<Text>,
  documents: [Document],
  on_card: Bool,
) -> time.Date? {
  proved require every one in documents {
    is_strangers_receipt(payment, strangers_orders, one)
      == belonging.is_strangers(payment, documents, one)
  }

  claim every other in documents {
    if belonging.counts_against(payment, documents, other, on_card) {
      result is some(day) and day <= other.date
    }
  }

  claim result is none or any other in documents {
    belonging.counts_against(payment, documents, other, on_card) and result == other.date
  }

  linked =
    documents.first_where(link => is_firm_link(payment, strangers_orders, link))?.purchase.order
  has_two = documents.any(
    link => is_firm_link(payment, strangers_orders, link) and link.purchase.order != linked
  )

  var first: time.Date? = none
  for other in documents {
    order = other.purchase.order
    has_other_order = order is not none and linked is not none and (has_two or order != linked)
    prove has_other_order == belonging.differs_from_link(payment, documents, other)
    if not shares_transaction(payment, other, has_other_order) { continue }
    if on_card and contradiction(payment, other) == :other_card { continue }
    if first is some(day) and day <= other.date { continue }
    first = other.date
  }

  first
}

// Parcels are left out, since whether one is a link depends on whether the number was reused.
fn is_firm_link(payment: Payment, strangers_orders: Set<Text>, document: Document) -> Bool {
  claim every documents: [Document] {
    if is_strangers_receipt(payment, strangers_orders, document)
        == belonging.is_strangers(payment, documents, document) {
      result == belonging.is_firm_link(payment, documents, document)
    }
  }

  document.details is not :refund(_) | :delivery(_)
    and names_transaction(document)
    and document.purchase.order is not none
    and contradiction(payment, document) is none
    and not is_strangers_receipt(payment, strangers_orders, document)
}

fn shares_transaction(payment: Payment, document: Document, has_other_order: Bool) -> Bool {
  :terminal(record) = document.details else return false
  if not record.approved or document.purchase.transaction != payment.transaction { return false }
  match contradiction(payment, document) {
    none | some(:other_merchant) => false
    // The payment itself may have been recorded again, as in the next day's batch.
    some(:wrong_date) => record.amount != payment.amount or has_other_order
    some(_) => true
  }
}

// Whether the document is uncertain, as its transaction number may mean one of those payments.
pub fn Reuse.is_uncertain(self, payment: Payment, document: Document) -> Bool {
  if is_strangers_receipt(payment, @strangers_orders, document) { return true }
  since = if document.purchase.card == payment.card { @on_card_since } else { @since }
  since is some(day)
    and document.date >= day
    and document.details is :refund(_) | :delivery(_)
    and document.purchase.transaction == payment.transaction
}
