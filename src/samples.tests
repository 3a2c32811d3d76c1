// Builds the cases that the tests share: payment T1 of 100.00 on March 10, for order 7.
import time
import ./records {
  Amount, Contents, Credit, Delivery, Details, Dispute, Document, ListedPayment, Method, Name,
  OrderRecord, Payment, Reading, Receipt, Reference, Refund, TerminalRecord,
}

pub fn march(day: Int) -> time.Date { time.Date.of(2026, 3, day) else panic("March has 31 days") }

pub fn payment() -> Payment {
  Payment {
    merchant: "shop",
    transaction: "T1",
    date: march(10),
    card: "4242",
    amount: 10_000,
    currency: "EUR",
  }
}

pub fn dispute(amount: Amount = 10_000) -> Dispute {
  Dispute { id: "D1", reason: "reason", filed: march(20), amount, payment: payment() }
}

pub fn document(
  take id: Name,
  take details: Details,
  take transaction: Name? = "T1",
  take order: Name? = none,
) -> Document {
  purchase = Reference { merchant: "shop", transaction, order }
  Document { id, date: march(10), purchase, details }
}

pub fn reading(method: Method) -> Reading {
  Reading { method, card_has_chip: true, terminal_reads_chips: true, verification: :unverified }
}

pub fn terminal(method: Method = :chip, amount: Amount = 10_000, approved: Bool = true) -> Details {
  :terminal(TerminalRecord { amount, approved, reading: reading(method) })
}

pub fn receipt(total: Amount = 10_000) -> Details { :receipt(Receipt { total }) }

pub fn refund(amount: Amount, take items: List<Credit> = []) -> Details {
  :refund(Refund { amount, status: :completed, items })
}

pub fn parcel(take contents: Contents = :whole_order, signed: Bool = false) -> Details {
  :delivery(Delivery { status: :delivered, contents, signed })
}

pub fn listed(take transaction: Name, day: Int, amount: Amount) -> ListedPayment {
  ListedPayment { transaction, date: march(day), amount }
}

// The record of order 7, which was opened on March 3. It lists the others, and then the payment.
pub fn order_record(total: Amount = 10_000, others: [ListedPayment] = []) -> Document {
  record = OrderRecord { total, payments: others + [listed("T1", 10, 10_000)] }
  purchase = Reference { merchant: "shop", order: "7" }
  Document { id: "sale", date: march(3), purchase, details: :order(record) }
}
