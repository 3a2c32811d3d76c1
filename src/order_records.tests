// When an order record is taken to be this payment's, and which documents it then lets in.
import ./disputes { RivalOrderRecords }
import ./order_numbers { box, report_on, slip }
import ./records { Document, OrderRecord, Reference }
import ./samples { document, listed, march, order_record, terminal }
import ./transaction_numbers { objection }

const shared = "its order number is also used by another purchase"
const in_doubt = "the payment's documents disagree on its order"

test "a record that lists the payment is a link" {
  var record = order_record()
  if each(true, false) { record.purchase.transaction = "T1" }
  expect objection(record, []) is none
  expect objection(box(), [record]) is none
}

test "any other is set aside, and casts doubt on its order number" {
  var near = List.filled(6, order_record())
  near[0].purchase.transaction = "T0"
  near[1].purchase.card = "1111"
  near[2].purchase.currency = "USD"
  near[3].details = :order(OrderRecord { total: 10_000, payments: [listed("T2", 10, 10_000)] })
  near[4].details = :order(OrderRecord { total: 10_000, payments: [listed("T1", 11, 10_000)] })
  near[5] = Document { ..near[4], date: march(11) }
  near[5].purchase.transaction = "T1"
  why = ["it's for another transaction", "it's for another card", "it's in another currency"]
    + List.filled(3, "nothing ties it to the payment")

  at = each(0..6)
  expect objection(near[at], [slip()]) == why[at]
  expect objection(box(), [slip(), near[at]]) == shared
  expect objection(Document { ..order_record(), id: "ours" }, [near[at]]) == shared
}

test "another merchant's record, or another order's, casts none on this one" {
  var theirs = order_record()
  theirs.purchase.merchant = "bakery"
  expect objection(theirs, []) == "it's from another merchant"
  expect objection(box(), [slip(), theirs]) is none

  theirs.purchase = Reference { merchant: "shop", order: "8" }
  expect objection(theirs, [], "7") == "it's for another order"
  expect objection(box(), [theirs], "7") is none
}

test "two records that fit refuse the case" {
  var second = Document { ..order_record(), id: "again" }
  second.purchase.order = each("7", "8")
  expect report_on([order_record(), slip(), second]) fails RivalOrderRecords {
    first: "sale",
    second: "again",
  }

  expect "{RivalOrderRecords { first: "a", second: "b" }}"
    == `the order records "a" and "b" both fit the payment`
}

test "a record is set aside if its order is in doubt or shared, even if it names the transaction" {
  var record = order_record()
  if each(true, false) { record.purchase.transaction = "T1" }
  other_link = document("slip", terminal(), order: "8")
  expect objection(record, [other_link]) == in_doubt
  expect objection(other_link, [record]) == in_doubt

  stranger = document("stranger", terminal(), "T2", "7")
  expect objection(record, [stranger]) == shared
  expect objection(box(), [record, stranger]) == shared
}

test "a record's order shows that another day's payment shares the transaction number" {
  batch = Document { ..document("batch", terminal(), order: "8"), date: march(11) }
  direct = Document { ..document("box", samples.parcel()), date: march(13) }
  expect objection(direct, [order_record(), batch])
    == "its transaction number is also used by another purchase"
}
