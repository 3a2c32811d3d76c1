// Builds the cases that the tests share: payment T1 of 100.00 on March 10, for order 7.
import time
import ./records {
  Amount, Contents, Credit, Delivery, Details, Dispute, Document, LastFour, Line, ListedPayment,
  Method, Name, OrderRecord, Packed, Payment, Quantity, Reading, Receipt, Reference, Refund,
  TerminalRecord,
}

pub fn march(day: Int) -> time.Date { time.Date.of(2026, 3, day) else panic("March has 31 days") }

pub fn payment() -> Payment {
  Payment {
    merchant: "shop",
    transaction: "T1",
    date: march(10),
    card: "4242",
    amount: 10_000,
    currency: "EUR",
  }
}

pub fn dispute(amount: Amount = 10_000) -> Dispute {
  Dispute { id: "D1", reason: "reason", filed: march(20), amount, payment: payment() }
}

pub fn document(
  take id: Name,
  take details: Details,
  take transaction: Name? = "T1",
  take order: Name? = none,
  date: time.Date = march(10),
  take card: LastFour? = none,
) -> Document {
  purchase = Reference { merchant: "shop", transaction, order, card }
  Document { id, date, purchase, details }
}

pub fn reading(method: Method) -> Reading {
  Reading { method, card_has_chip: true, terminal_reads_chips: true, verification: :unverified }
}

pub fn terminal(method: Method = :chip, amount: Amount = 10_000, approved: Bool = true) -> Details {
  :terminal(TerminalRecord { amount, approved, reading: reading(method) })
}

pub fn receipt(total: Amount = 10_000) -> Details { :receipt(Receipt { total }) }

pub fn bill_to(take ship_to: Name?, signed: Bool = false) -> Details {
  :receipt(Receipt { total: 10_000, signed, ship_to })
}

pub fn teapot_and_mugs() -> List<Line> {
  [
    Line { item: "teapot", quantity: 1, amount: 6000 },
    Line { item: "mug", quantity: 4, amount: 4000 },
  ]
}

pub fn refund(amount: Amount, take items: List<Credit> = []) -> Details {
  :refund(Refund { amount, status: :completed, items })
}

pub fn parcel(take contents: Contents = :whole_order, signed: Bool = false) -> Details {
  :delivery(Delivery { status: :delivered, contents, signed })
}

pub fn parcel_to(take address: Name?) -> Details {
  :delivery(Delivery { status: :delivered, contents: :whole_order, address })
}

pub fn packed(take item: Name, quantity: Quantity = 1) -> Contents {
  :items([Packed { item, quantity }])
}

pub fn listed(take transaction: Name, day: Int, amount: Amount) -> ListedPayment {
  ListedPayment { transaction, date: march(day), amount }
}

// The record of order 7, which was opened on March 3. It lists the others, and then the payment.
pub fn order_record(total: Amount = 10_000, others: [ListedPayment] = []) -> Document {
  record = OrderRecord { total, payments: others + [listed("T1", 10, 10_000)] }
  document("sale", :order(record), none, "7", march(3))
}

// The usual sale: a terminal record, an itemized receipt, and a parcel that names only the order.
pub fn slip() -> Document { document("slip", terminal(), order: "7") }

pub fn bill() -> Document {
  document("bill", :receipt(Receipt { total: 10_000, lines: teapot_and_mugs() }), order: "7")
}

pub fn box(take contents: Contents = :whole_order) -> Document {
  document("box", parcel(contents), none, "7", march(13))
}
