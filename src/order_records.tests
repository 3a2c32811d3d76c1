// When an order record is taken to be this payment's, and which documents it then lets in.
import ./disputes { RivalOrderRecords }
import ./records { Details, Document, LastFour, Name, OrderRecord, Receipt, Reference }
import ./samples {
  box, document, listed, march, order_record, parcel, receipt, refund, slip, terminal,
}
import ./screening { Objection }
import ./verdicts {
  objection, order_shared, other_transaction, report_on, transaction_shared, wrong_date,
}

test "an order record that lists the payment is a link" {
  var record = order_record()
  if each(true, false) { record.purchase.transaction = "T1" }
  expect objection(record, []) is none
  expect objection(box(), [record]) is none
}

test "an order record that doesn't fit is set aside, and casts doubt on its order number" {
  var near = List.filled(6, order_record())
  near[0].purchase.transaction = "T0"
  near[1].purchase.card = "1111"
  near[2].purchase.currency = "USD"
  near[3].details = :order(OrderRecord { total: 10_000, payments: [listed("T2", 10, 10_000)] })
  near[4].details = :order(OrderRecord { total: 10_000, payments: [listed("T1", 11, 10_000)] })
  near[5] = Document { ..near[4], date: march(11) }
  near[5].purchase.transaction = "T1"
  why = [other_transaction, :mismatch(:other_card), :mismatch(:other_currency)]
    + List.filled(3, Objection.mismatch(:no_link))

  at = each(0..6)
  expect objection(near[at], [slip()]) == why[at]
  expect objection(box(), [slip(), near[at]]) == order_shared
  expect objection(Document { ..order_record(), id: "ours" }, [near[at]]) == order_shared
}

test "another merchant's order record, or another order's, casts no doubt on this order" {
  var theirs = order_record()
  theirs.purchase.merchant = "bakery"
  expect objection(theirs, []) == :mismatch(:other_merchant)
  expect objection(box(), [slip(), theirs]) is none

  theirs.purchase = Reference { merchant: "shop", order: "8" }
  expect objection(theirs, [], "7") == :mismatch(:other_order)
  expect objection(box(), [theirs], "7") is none
}

test "two records that fit refuse the case" {
  var second = Document { ..order_record(), id: "again" }
  second.purchase.order = each("7", "8")
  expect report_on([order_record(), slip(), second]) fails RivalOrderRecords {
    first: "sale",
    second: "again",
  }

  expect "{RivalOrderRecords { first: "a", second: "b" }}"
    == `the order records "a" and "b" both fit the payment`
}

test "a record is set aside if its order is in doubt or shared, even if it names the transaction" {
  var record = order_record()
  if each(true, false) { record.purchase.transaction = "T1" }
  other_link = document("slip", terminal(), order: "8")
  expect objection(record, [other_link]) == :mismatch(:order_in_doubt)
  expect objection(other_link, [record]) == :mismatch(:order_in_doubt)

  unlisted = document("unlisted", terminal(), "T2", "7")
  expect objection(record, [unlisted]) == order_shared
  expect objection(box(), [record, unlisted]) == order_shared
}

test "a record's order shows that another day's payment shares the transaction number" {
  batch = document("batch", terminal(), order: "8", date: march(11))
  direct = document("box", parcel(), date: march(13))
  expect objection(direct, [order_record(), batch]) == transaction_shared
}

// A deposit on the 4th, this payment on the 10th and a last one on the 15th.
fn in_three() -> Document {
  order_record(15_000, [listed("T0", 4, 3000), listed("T2", 15, 2000)])
}

// Why the document is set aside beside that record, and whether it costs the shop the record.
fn outcome(tried: Document, others: [Document] = []) -> (Objection?, Bool) {
  (objection(tried, others + [in_three()]), objection(in_three(), others + [tried]) == order_shared)
}

test "receipts and parcels may be from the record's date on" {
  details = each(receipt(), parcel())
  transaction: Name? = if each(true, false) { "T1" } else { none }
  expect outcome(document("tried", details, transaction, "7", march(each(3, 9, 11, 20))))
    == (none, false)
  expect outcome(document("tried", details, transaction, "7", march(2))) == (wrong_date, true)
}

test "a receipt from before the payment needs the order's number, and no other card" {
  expect outcome(document("tried", receipt(), date: march(9))) == (wrong_date, false)
  expect outcome(document("tried", receipt(), none, "7", march(9), "1111"))
    == (:mismatch(:other_card), true)
}

test "a receipt from after the filing casts no doubt, unless it's another transaction's" {
  expect outcome(document("tried", receipt(4000), each("T0", "T1"), "7", march(21)))
    == (wrong_date, false)
  expect outcome(document("tried", receipt(4000), "T9", "7", march(21)))
    == (other_transaction, true)
}

test "a receipt or a parcel of another listed payment may have any card, but no other currency" {
  var tried = document("tried", each(receipt(), parcel()), each("T0", "T2"), "7", march(5), "1111")
  expect outcome(tried) == (none, false)
  tried.purchase.currency = "USD"
  expect outcome(tried) == (other_transaction, true)
}

test "another payment's terminal record casts no doubt if it's from the listed day" {
  details = terminal(:keyed, approved: each(true, false))
  expect outcome(document("tried", details, "T0", "7", march(4), "1111"))
    == (:mismatch(:other_payment), false)
  expect outcome(document("tried", terminal(), "T0", "7", march(5))) == (other_transaction, true)
  expect outcome(document("tried", terminal(), "T1", "7", march(4))) == (wrong_date, true)
}

test "another payment's receipt casts no doubt, though its terminal record names no order" {
  deposit = document("deposit", terminal(), "T0", date: march(4))
  expect outcome(document("tried", receipt(), "T0", "7", march(4)), [deposit]) == (none, false)
  expect objection(deposit, [in_three()]) == other_transaction
}

test "declined tries have until the last payment's day, unless they went through" {
  declined = document("tried", terminal(approved: false), "T9", "7", march(15))
  expect outcome(declined) == (other_transaction, false)
  expect outcome(Document { ..declined, date: march(16) }) == (other_transaction, true)

  approval = document("approval", terminal(), "T9", date: march(15))
  expect outcome(declined, [approval]) == (other_transaction, true)
}

test "a record that's set aside lets nothing in" {
  spoiler =
    each(document("unlisted", terminal(), "T9", "7"), document("slip", terminal(), order: "8"))
  expect objection(document("tried", receipt(), "T1", "7", march(9)), [in_three(), spoiler])
    == wrong_date
  expect objection(document("tried", terminal(), "T0", "7", march(4)), [in_three(), spoiler])
    == other_transaction
}

test "an invoice's address holds a parcel, and a late receipt's doesn't" {
  invoice: Details = :receipt(Receipt { total: 15_000, ship_to: "1 Elm St" })
  expect objection(box(), [in_three(), document("tried", invoice, none, "7", march(3))])
    == :flaw(:wrong_address)
  expect objection(box(), [in_three(), document("tried", invoice, "T1", "7", march(21))]) is none
}

test "another payment's refund may precede this payment, but this one's may not" {
  expect outcome(document("tried", refund(1), "T0", "7", march(each(5, 25)), "1111"))
    == (none, false)
  expect outcome(document("tried", refund(1), "T0", "7", march(2))) == (other_transaction, true)
  expect outcome(document("tried", refund(1), "T1", "7", march(9))) == (wrong_date, true)
}

test "another payment's refund that fits needn't name the order, from that payment's day on" {
  expect outcome(document("tried", refund(1), "T0", none, march(each(4, 10, 25)))) == (none, false)
  expect outcome(document("tried", refund(1), "T2", none, march(15))) == (none, false)

  var near = List.filled(7, document("tried", refund(1), "T0", none, march(12)))
  near[0].date = march(3)
  near[1].purchase.transaction = "T2"
  near[2].purchase.transaction = "T9"
  near[3].purchase.currency = "USD"
  near[4].purchase.order = "R-7"
  near[5].details = receipt()
  near[6].details = parcel()
  expect outcome(near[each(0..7)]) == (other_transaction, false)

  var theirs = document("tried", refund(1), "T0", none, march(12))
  theirs.purchase.merchant = "bakery"
  expect outcome(theirs) == (:mismatch(:other_merchant), false)
}

test "another payment's refund with no order needs a usable order record" {
  unlisted = document("unlisted", terminal(), "T9", "7")
  expect objection(document("tried", refund(1), "T0", none, march(12)), [in_three(), unlisted])
    == other_transaction
}

test "another payment's refund with no order is set aside if an approval belies the record" {
  var sales = List.filled(7, document("sale of T0", terminal(), "T0", none, march(4)))
  sales[0].date = march(each(1, 5, 12))
  sales[1].purchase.order = "8"
  expect outcome(document("tried", refund(1), "T0", none, march(12)), [sales[each(0, 1)]])
    == (other_transaction, false)

  sales[2].purchase.order = "7"
  sales[3].date = march(13)
  sales[4] = Document { ..sales[1], details: terminal(approved: false) }
  sales[5].purchase = Reference { ..sales[1].purchase, merchant: "bakery" }
  expect outcome(document("tried", refund(1), "T0", none, march(12)), [sales[each(2..7)]])
    == (none, false)
}

test "a refund has to say which payment it's for, if there are several" {
  card: LastFour? = if each(true, false) { "1111" } else { none }
  expect outcome(document("tried", refund(1), none, "7", march(each(3, 12)), card))
    == (:mismatch(:payment_unknown), false)
  expect objection(document("tried", refund(1), none, "7", march(12)), [order_record()]) is none
}
