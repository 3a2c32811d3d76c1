const sample: [u8] = embed "../examples/missing-parcel.json"

// Returns why the sample is refused once `from` is replaced by `to`.
fn refusal(from: Str, to: Str) -> Text {
  _ = Case.from_json(sample.replace(from, to)) catch e { return "{e.path}: {e.reason}" }
  "accepted"
}

test "a case is read with its documents" {
  case = Case.from_json(sample)
  expect case.dispute.payment.transaction == "T-7781"
  expect case.documents.size == 6
  expect case.documents[0].details is :terminal(record) and record.reading.method == :chip
  expect case.documents[1].details is :receipt(receipt) and receipt.lines.size == 3
  expect case.documents[4].details is :delivery(parcel) and parcel.contents == :whole_order
  expect case.documents[5].details is :refund(refund) and refund.amount == 2200
}

test "a dispute that can't be true is refused" {
  expect refusal(`"amount": 13200, "currency"`, `"amount": 13199, "currency"`)
    == "dispute: more is disputed than is left of the payment"
  expect refusal(`"filed"`, `"deducted_refunds": 1, "filed"`)
    == "dispute: more is disputed than is left of the payment"
  expect refusal("13200", "0") == "dispute: the amount must be above 0"
  expect refusal("2026-12-01", "2026-11-01") == "dispute: it can't be filed before the payment"
}

test "a document that can't be true is refused" {
  expect refusal(`"card_has_chip": true`, `"card_has_chip": false`)
    == "documents[0].details.reading: a chip can't be read without a chip and a chip reader"
  expect refusal(`"jug", "amount": 2200`, `"jug", "amount": 2201`)
    == "documents[5].details: the items add up to over the refund"
  expect refusal("6000", "999999999999")
    == "documents[1].details: the lines add up to over 12 digits"
}

test "a malformed field is refused" {
  expect refusal("4242", "4242424242424242") == "dispute.payment.card: must be the last four digits"
  expect refusal("EUR", "eur") == "dispute.payment.currency: must be a code such as EUR"
  expect refusal(`"316"`, `" "`) == "documents[4].purchase.order: can't be blank"
  expect refusal("6000", "60.5").starts_with("documents[1].details.lines[0].amount: ")
  expect refusal("6000", "-1").starts_with("documents[1].details.lines[0].amount: ")
  expect refusal(`"order": "316"`, `"ordre": "316"`).starts_with("documents[4].purchase.ordre: ")
}

// Returns why the sample is refused with an order record of November 1 put first.
fn with_order_record(purchase: Str, payments: [Str]) -> Text {
  details = `{"kind": "order", "total": 100, "payments": [` + payments.join(", ") + "]}"
  record =
    `{"id": "sale", "date": "2026-11-01", "purchase": ` + purchase + `, "details": ` + details
  refusal(`"documents": [`, `"documents": [` + record + "},")
}

test "an order record names its order, and lists each payment once, from its own date on" {
  order = `{"merchant": "shop", "order": "315"}`
  deposit = `{"transaction": "T0", "date": "2026-11-01", "amount": 30}`
  balance = `{"transaction": "T1", "date": "2026-11-02", "amount": 70}`
  expect with_order_record(order, [deposit, balance]) == "accepted"
  expect with_order_record(`{"merchant": "shop", "transaction": "T1"}`, [balance])
    == "documents[0]: an order record has to name its order"
  expect with_order_record(order, [])
    == "documents[0].details: an order record needs at least one payment"
  expect with_order_record(order, [deposit, balance.replace("T1", "T0")])
    == "documents[0].details: a transaction is listed twice"
  expect with_order_record(order, [balance, deposit.replace("11-01", "10-31")])
    == "documents[0]: a payment can't be from before its order was opened"
}
