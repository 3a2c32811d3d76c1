// Finds from which day the payment's transaction number may mean another payment.
part of matching

// What's known of the other payments that had this one's transaction number.
type Reuse {
  since: time.Date?,
  on_card_since: time.Date?,  // leaves out the records that have another card
}

fn Reuse.of(payment: Payment, firm: FirmOrders, documents: [Document]) -> Reuse {
  proved require are_firm_orders_of(payment, documents, firm)
  claim every document: Document {
    result.is_uncertain(payment, document) == belonging.is_uncertain(payment, documents, document)
  }

  Reuse {
    since: first_reuse(payment, firm, documents, on_card: false),
    on_card_since: first_reuse(payment, firm, documents, on_card: true),
  }
}

// With `on_card`, the records that have another card are left out.
fn first_reuse(
  payment: Payment,
  firm: FirmOrders,
  documents: [Document],
  on_card: Bool,
) -> time.Date? {
  proved require are_firm_orders_of(payment, documents, firm)
  claim every other in documents {
    if belonging.counts_against(payment, documents, other, on_card) {
      result is some(day) and day <= other.date
    }
  }

  claim result is none or any other in documents {
    belonging.counts_against(payment, documents, other, on_card) and result == other.date
  }

  var first: time.Date? = none
  for other in documents {
    if not shares_transaction(payment, other, firm.differs_from_link(other)) { continue }
    if on_card and contradiction(payment, other) == :other_card { continue }
    if first is some(day) and day <= other.date { continue }
    first = other.date
  }

  first
}

fn shares_transaction(payment: Payment, document: Document, has_other_order: Bool) -> Bool {
  :terminal(record) = document.details else return false
  if not record.approved or document.purchase.transaction != payment.transaction { return false }
  match contradiction(payment, document) {
    none | some(:other_merchant) => false
    // The payment itself may have been recorded again, as in the next day's batch.
    some(:wrong_date) => record.amount != payment.amount or has_other_order
    some(_) => true
  }
}

// Whether it's a refund or a parcel whose transaction number may mean one of those payments.
fn Reuse.is_uncertain(self, payment: Payment, document: Document) -> Bool {
  since = if document.purchase.card == payment.card { @on_card_since } else { @since }
  since is some(day)
    and document.date >= day
    and document.details is :refund(_) | :delivery(_)
    and document.purchase.transaction == payment.transaction
}
