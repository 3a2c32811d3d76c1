import ./samples { document, march, parcel, receipt, refund, terminal }

fn mismatches(documents: [Document], payment: Payment = samples.payment()) -> List<Mismatch?> {
  numbers = Numbers.of(payment, documents)
  dispute = Dispute { ..samples.dispute(), payment }
  documents.map(each_document => mismatch(dispute, numbers, each_document))
}

fn link() -> Document { document("receipt", receipt(), order: "7") }
fn by_order(order: Name) -> Document { document("parcel", parcel(), none, order) }

test "one detail that differs rules a document out" {
  var others = List.filled(4, link())
  others[0].purchase.merchant = "bakery"
  others[1].purchase.transaction = "T2"
  others[2].purchase.card = "1111"
  others[3].purchase.currency = "USD"
  expect mismatches(others) == [:other_merchant, :other_transaction, :other_card, :other_currency]
}

test "a sale's records are from its day, and refunds and deliveries may come later" {
  for (details, may_be_later) in [
    (terminal(), false),
    (receipt(), false),
    (refund(1), true),
    (parcel(), true),
  ] {
    dated = [9, 10, 11].map(day => document("a", details, date: march(day)))
    expect mismatches(dated) == [:wrong_date, none, if may_be_later { none } else { :wrong_date }]
  }
}

test "a delivery is tied to the payment through its receipt's order" {
  expect mismatches([by_order("7"), by_order("8"), link()]) == [none, :other_order, none]
  expect mismatches([by_order("7")]) == [:no_link]
  expect mismatches([document("parcel", parcel(), none), link()]) == [:no_link, none]
}

test "the dispute's own order number needs no link, and overrules one" {
  payment = Payment { ..samples.payment(), order: "8" }
  expect mismatches([by_order("7"), by_order("8"), link()], payment)
    == [:other_order, none, :other_order]
}

test "a terminal record has to name the transaction" {
  expect mismatches([document("slip", terminal(), none, "7"), link()]) == [:no_link, none]
}

test "an order that was also paid for by another transaction ties nothing" {
  other = document("other", receipt(), "T2", "7")
  expect mismatches([by_order("7"), link(), other]) == [:order_shared, none, :other_transaction]
}

test "an order number that the shop used on another day ties nothing" {
  other = document("other", receipt(), none, "7", date: march(3))
  expect mismatches([by_order("7"), link(), other]) == [:order_shared, none, :wrong_date]
}

test "another merchant's order numbers don't matter" {
  var other = link()
  other.purchase.merchant = "bakery"
  expect mismatches([by_order("7"), link(), other]) == [none, none, :other_merchant]
}

test "if the payment's documents name two orders, neither is trusted" {
  documents = [
    by_order("7"),
    link(),
    document("b", receipt(), order: "8"),
    document("c", refund(1)),
  ]
  expect mismatches(documents) == [:order_in_doubt, :order_in_doubt, :order_in_doubt, none]
}
