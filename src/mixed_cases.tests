// Whole reports on cases in which several rules meet.
import json
import ./disputes { RepeatedDocument }
import ./records {
  Amount, Details, Dispute, Document, Method, Payment, Reading, Receipt, TerminalRecord,
  Verification,
}
import ./samples { bill, bill_to, box, document, march, parcel_to, teapot_and_mugs, terminal }
import ./verdicts { json_on, report_on, rules_for }

fn read_by(method: Method, verification: Verification, amount: Amount = 10_000) -> Details {
  reading = Reading { ..samples.reading(method), verification }
  :terminal(TerminalRecord { amount, approved: true, reading })
}

test "no chip read that's declined, or isn't this payment's, speaks for a swipe" {
  var bakery = document("bakery", read_by(:chip, :pin))
  bakery.purchase.merchant = "bakery"
  var dollars = document("dollars", read_by(:chip, :pin))
  dollars.purchase.currency = "USD"
  documents = [
    document("try", terminal(approved: false)),
    document("slip", read_by(:swipe, :signature)),
    bakery,
    dollars,
    document("loose", read_by(:chip, :pin), none, "7"),
  ]

  expected = [
    `{"dispute":"D1","reason":"reason","recommendation":"accept","currency":"EUR",`,
    `"disputed":10000,"refunded":0,"contested":0,"conceded":10000,`,
    `"liability":{"party":"merchant","why":"chip_bypassed"},"defense":null,`,
    `"defenses":[{"name":"Issuer is liable","contested":0,"unmet":["issuer_liable"]}],`,
    `"evidence":[],"set_aside":[{"id":"try","why":"declined"},{"id":"bakery",`,
    `"why":"other_merchant"},{"id":"dollars","why":"other_currency"},{"id":"loose",`,
    `"why":"no_link"}]}`,
  ]

  rules = rules_for("Counterfeit card", "Issuer is liable", [:issuer_liable])
  expect json_on(documents, rules: rules) == json.pretty(expected.join("")) + "\n"
}

test "a fallback swipe with a PIN backs its own amount, in whole yen" {
  payment = Payment { ..samples.payment(), amount: 12_000, currency: "JPY" }
  dispute = Dispute { ..samples.dispute(), amount: 12_000, payment }
  rules = rules_for("Lost or stolen card", "Cardholder was verified", [
    :issuer_liable,
    :cardholder_verified,
  ])
  expect report_on([document("slip", read_by(:fallback, :pin, 11_000))], dispute, rules) == """
    Dispute D1: Lost or stolen card, 12000 JPY
    Recommendation: contest in part
      Refunded:  0 JPY
      Contested: 11000 JPY
      Conceded:  1000 JPY
    Liable for the card read: the issuer, as the chip failed, and the issuer approved the swipe
    Defenses:
      Cardholder was verified (chosen): contests 11000 JPY
    Evidence to send:
      slip: the card was read in a way that leaves the issuer liable; the cardholder gave a PIN or unlocked their device
    Set aside: none

    """
}

test "terminal records that conflict are no link for a parcel" {
  documents = [
    document("chip", read_by(:chip, :pin), order: "7"),
    document("keyed", terminal(:keyed), order: "7"),
    document("bill", bill().details),
    box(),
  ]

  expect report_on(documents) == """
    Dispute D1: Goods not received, 100.00 EUR
    Recommendation: accept
      Refunded:  0.00 EUR
      Contested: 0.00 EUR
      Conceded:  100.00 EUR
    Liable for the card read: unknown, as there's no usable terminal record
    Defenses:
      Goods were delivered: nothing shows that goods were delivered
    Evidence to send: none
    Set aside:
      chip: the terminal records disagree on how the card was read
      keyed: the terminal records disagree on how the card was read
      box: what ties its order to the payment was set aside

    """
}

test "a parcel that arrived on the day of the filing is listed with the receipt for its address" {
  documents = [
    document("first", bill_to("1 Elm St", signed: true)),
    document("moved", bill_to("2 Oak St")),
    document("astray", parcel_to("3 Ash St"), date: march(12)),
    document("box", parcel_to("2, OAK ST."), date: march(20)),
    document("late", parcel_to("1 Elm St"), date: march(21)),
  ]

  rules = rules_for("Goods not received", "Goods were ordered and delivered", [
    :signed_receipt,
    :delivered,
  ])
  expect report_on(documents, rules: rules) == """
    Dispute D1: Goods not received, 100.00 EUR
    Recommendation: contest
      Refunded:  0.00 EUR
      Contested: 100.00 EUR
      Conceded:  0.00 EUR
    Liable for the card read: unknown, as there's no usable terminal record
    Defenses:
      Goods were ordered and delivered (chosen): contests 100.00 EUR
    Evidence to send:
      first: the cardholder signed a receipt
      box: goods were delivered
      moved: a parcel went to the address on this receipt
    Set aside:
      astray: the parcel isn't shown to have gone to the receipt's address
      late: the parcel arrived after the dispute was filed

    """
}

test "another card's receipt neither puts the order in doubt nor gives the parcel's address" {
  theirs = Receipt { total: 10_000, lines: teapot_and_mugs(), ship_to: "3 Ash St" }
  documents = [
    document("other-slip", read_by(:chip, :pin), order: "400", card: "1111"),
    document("other-bill", :receipt(theirs), order: "400"),
    document("slip", read_by(:contactless, :device), order: "7", card: "4242"),
    bill(),
    Document { ..box(), details: parcel_to("1 Elm St") },
  ]

  expect report_on(documents) == """
    Dispute D1: Goods not received, 100.00 EUR
    Recommendation: contest
      Refunded:  0.00 EUR
      Contested: 100.00 EUR
      Conceded:  0.00 EUR
    Liable for the card read: the issuer, as the card was read without contact
    Defenses:
      Goods were delivered (chosen): contests 100.00 EUR
    Evidence to send:
      bill: a receipt lists the goods; goods were delivered; the order was paid for by this payment
      box: goods were delivered
    Set aside:
      other-slip: it's for another card
      other-bill: its transaction number is also used by another purchase

    """
}

test "a reprint that keeps its original's id refuses the case" {
  reprint = Document { ..bill(), date: march(22) }
  expect report_on([bill(), reprint]) fails RepeatedDocument { id: "bill" }
}
