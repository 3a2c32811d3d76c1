// When an order record is taken to be this payment's, and which documents it then lets in.
import ./disputes { RivalOrderRecords }
import ./order_numbers { box, report_on, slip }
import ./records { Details, Document, LastFour, Name, OrderRecord, Receipt, Reference }
import ./samples { document, listed, march, order_record, parcel, receipt, refund, terminal }
import ./transaction_numbers { objection }

const shared = "its order number is also used by another purchase"
const in_doubt = "the payment's documents disagree on its order"

test "a record that lists the payment is a link" {
  var record = order_record()
  if each(true, false) { record.purchase.transaction = "T1" }
  expect objection(record, []) is none
  expect objection(box(), [record]) is none
}

test "any other is set aside, and casts doubt on its order number" {
  var near = List.filled(6, order_record())
  near[0].purchase.transaction = "T0"
  near[1].purchase.card = "1111"
  near[2].purchase.currency = "USD"
  near[3].details = :order(OrderRecord { total: 10_000, payments: [listed("T2", 10, 10_000)] })
  near[4].details = :order(OrderRecord { total: 10_000, payments: [listed("T1", 11, 10_000)] })
  near[5] = Document { ..near[4], date: march(11) }
  near[5].purchase.transaction = "T1"
  why = ["it's for another transaction", "it's for another card", "it's in another currency"]
    + List.filled(3, "nothing ties it to the payment")

  at = each(0..6)
  expect objection(near[at], [slip()]) == why[at]
  expect objection(box(), [slip(), near[at]]) == shared
  expect objection(Document { ..order_record(), id: "ours" }, [near[at]]) == shared
}

test "another merchant's record, or another order's, casts none on this one" {
  var theirs = order_record()
  theirs.purchase.merchant = "bakery"
  expect objection(theirs, []) == "it's from another merchant"
  expect objection(box(), [slip(), theirs]) is none

  theirs.purchase = Reference { merchant: "shop", order: "8" }
  expect objection(theirs, [], "7") == "it's for another order"
  expect objection(box(), [theirs], "7") is none
}

test "two records that fit refuse the case" {
  var second = Document { ..order_record(), id: "again" }
  second.purchase.order = each("7", "8")
  expect report_on([order_record(), slip(), second]) fails RivalOrderRecords {
    first: "sale",
    second: "again",
  }

  expect "{RivalOrderRecords { first: "a", second: "b" }}"
    == `the order records "a" and "b" both fit the payment`
}

test "a record is set aside if its order is in doubt or shared, even if it names the transaction" {
  var record = order_record()
  if each(true, false) { record.purchase.transaction = "T1" }
  other_link = document("slip", terminal(), order: "8")
  expect objection(record, [other_link]) == in_doubt
  expect objection(other_link, [record]) == in_doubt

  stranger = document("stranger", terminal(), "T2", "7")
  expect objection(record, [stranger]) == shared
  expect objection(box(), [record, stranger]) == shared
}

test "a record's order shows that another day's payment shares the transaction number" {
  batch = Document { ..document("batch", terminal(), order: "8"), date: march(11) }
  direct = Document { ..document("box", parcel()), date: march(13) }
  expect objection(direct, [order_record(), batch])
    == "its transaction number is also used by another purchase"
}

// A deposit on the 4th, this payment on the 10th and a last one on the 15th.
fn in_three() -> Document {
  order_record(15_000, [listed("T0", 4, 3000), listed("T2", 15, 2000)])
}

fn of_order(
  take details: Details,
  take transaction: Name?,
  day: Int,
  take card: LastFour? = none,
) -> Document {
  purchase = Reference { merchant: "shop", transaction, order: "7", card }
  Document { id: "tried", date: march(day), purchase, details }
}

// Why the document is set aside beside that record, and whether it costs the shop the record.
fn outcome(tried: Document, others: [Document] = []) -> (Text?, Bool) {
  (objection(tried, others + [in_three()]), objection(in_three(), others + [tried]) == shared)
}

const wrong_date = "its date doesn't fit the payment's"
const other_transaction = "it's for another transaction"
const other_payment = "it's for another payment of this order"

test "receipts and parcels may be from the record's date on" {
  details = each(receipt(), parcel())
  transaction: Name? = if each(true, false) { "T1" } else { none }
  expect outcome(of_order(details, transaction, each(3, 9, 11, 20))) == (none, false)
  expect outcome(of_order(details, transaction, 2)) == (wrong_date, true)
}

test "that takes the order's number, and the payment's card" {
  expect outcome(Document { ..document("tried", receipt()), date: march(9) }) == (wrong_date, false)
  expect outcome(of_order(receipt(), none, 9, "1111")) == ("it's for another card", true)
}

test "a receipt from after the filing casts no doubt, unless it's another transaction's" {
  expect outcome(of_order(receipt(4000), each("T0", "T1"), 21)) == (wrong_date, false)
  expect outcome(of_order(receipt(4000), "T9", 21)) == (other_transaction, true)
}

test "they may name another listed transaction, and then any card, but no other currency" {
  var tried = of_order(each(receipt(), parcel()), each("T0", "T2"), 5, "1111")
  expect outcome(tried) == (none, false)
  tried.purchase.currency = "USD"
  expect outcome(tried) == (other_transaction, true)
}

test "another payment's terminal record casts no doubt if it's from the listed day" {
  details = terminal(:keyed, approved: each(true, false))
  expect outcome(of_order(details, "T0", 4, "1111")) == (other_payment, false)
  expect outcome(of_order(terminal(), "T0", 5)) == (other_transaction, true)
  expect outcome(of_order(terminal(), "T1", 4)) == (wrong_date, true)
}

test "nor does its receipt, if that record names no order" {
  deposit = Document { ..document("deposit", terminal(), "T0"), date: march(4) }
  expect outcome(of_order(receipt(), "T0", 4), [deposit]) == (none, false)
  expect objection(deposit, [in_three()]) == other_transaction
}

test "declined tries have until the last payment's day, unless they went through" {
  declined = of_order(terminal(approved: false), "T9", 15)
  expect outcome(declined) == (other_transaction, false)
  expect outcome(Document { ..declined, date: march(16) }) == (other_transaction, true)

  approval = Document { ..document("approval", terminal(), "T9"), date: march(15) }
  expect outcome(declined, [approval]) == (other_transaction, true)
}

test "a record that's set aside lets nothing in" {
  spoiler =
    each(document("stranger", terminal(), "T9", "7"), document("slip", terminal(), order: "8"))
  expect objection(of_order(receipt(), "T1", 9), [in_three(), spoiler]) == wrong_date
  expect objection(of_order(terminal(), "T0", 4), [in_three(), spoiler]) == other_transaction
}

test "an invoice's address holds a parcel, and a late receipt's doesn't" {
  invoice: Details = :receipt(Receipt { total: 15_000, ship_to: "1 Elm St" })
  expect objection(box(), [in_three(), of_order(invoice, none, 3)])
    == "the parcel isn't shown to have gone to the receipt's address"
  expect objection(box(), [in_three(), of_order(invoice, "T1", 21)]) is none
}

test "another payment's refund may precede this payment, but this one's may not" {
  expect outcome(of_order(refund(1), "T0", each(5, 25), "1111")) == (none, false)
  expect outcome(of_order(refund(1), "T0", 2)) == (other_transaction, true)
  expect outcome(of_order(refund(1), "T1", 9)) == (wrong_date, true)
}

fn bare(take details: Details, day: Int, take transaction: Name = "T0") -> Document {
  Document { ..document("tried", details, transaction), date: march(day) }
}

test "it needn't name the order, from that payment's day on, if it otherwise fits" {
  expect outcome(bare(refund(1), each(4, 10, 25))) == (none, false)
  expect outcome(bare(refund(1), 15, "T2")) == (none, false)

  var near = List.filled(7, bare(refund(1), 12))
  near[0].date = march(3)
  near[1].purchase.transaction = "T2"
  near[2].purchase.transaction = "T9"
  near[3].purchase.currency = "USD"
  near[4].purchase.order = "R-7"
  near[5].details = receipt()
  near[6].details = parcel()
  expect outcome(near[each(0..7)]) == (other_transaction, false)

  var theirs = bare(refund(1), 12)
  theirs.purchase.merchant = "bakery"
  expect outcome(theirs) == ("it's from another merchant", false)
}

test "that takes a usable record" {
  stranger = document("stranger", terminal(), "T9", "7")
  expect objection(bare(refund(1), 12), [in_three(), stranger]) == other_transaction
}

test "and no approval of that number by its day, with another day or order" {
  var sales = List.filled(7, Document { ..bare(terminal(), 4), id: "sale of T0" })
  sales[0].date = march(each(1, 5, 12))
  sales[1].purchase.order = "8"
  expect outcome(bare(refund(1), 12), [sales[each(0, 1)]]) == (other_transaction, false)

  sales[2].purchase.order = "7"
  sales[3].date = march(13)
  sales[4] = Document { ..sales[1], details: terminal(approved: false) }
  sales[5].purchase = Reference { ..sales[1].purchase, merchant: "bakery" }
  expect outcome(bare(refund(1), 12), [sales[each(2..7)]]) == (none, false)
}

test "a refund has to say which payment it's for, if there are several" {
  card: LastFour? = if each(true, false) { "1111" } else { none }
  expect outcome(of_order(refund(1), none, each(3, 12), card))
    == ("it doesn't say which payment was refunded", false)
  expect objection(of_order(refund(1), none, 12), [order_record()]) is none
}
