// When a parcel, a refund or a receipt is taken to be this payment's, though another has its
// transaction number.
import json
import ./reasons { Defense }
import ./records { Contents, Credit, Document, Method, Name, Reference }
import ./samples { bill, document, march, packed, parcel, refund, slip, terminal }
import ./verdicts {
  accepted, contested, delivery_rules, json_on, objection, report_on, transaction_shared,
}

// Another customer's payment, two days later, which the terminal also numbered T1.
fn next_customer() -> Document {
  document("other", terminal(:keyed, 2500), date: march(12), card: "1111")
}

// A parcel that names the transaction.
fn numbered_box(
  day: Int = 13,
  take order: Name? = none,
  take contents: Contents = :whole_order,
) -> Document {
  document("box", parcel(contents), order: order, date: march(day))
}

fn back(take order: Name? = none) -> Document {
  document("back", refund(10_000), order: order, date: march(17))
}

test "a parcel with only a shared number may be another customer's" {
  expect report_on([slip(), bill(), next_customer(), numbered_box(each(12, 13))]) == """
    {accepted}
      other: it's for another card
      box: its transaction number is also used by another purchase

    """
}

test "an earlier day, the payment's order or its card ties a document with a shared number" {
  mugs = numbered_box(order: "7", contents: packed("mug", 2))
  teapot = numbered_box(11, contents: packed("teapot"))
  var on_card = Document { ..back(), details: refund(1000, [Credit { item: "mug", amount: 1000 }]) }
  on_card.purchase.card = "4242"
  early = Document { ..teapot, id: "early" }
  stray = Document { ..numbered_box(14, "9"), id: "stray" }
  expect json_on([slip(), bill(), next_customer(), mugs, early, stray, on_card])
    == json.pretty(
      [
        `{"dispute":"D1","reason":"reason","recommendation":"contest_in_part","currency":"EUR",`,
        `"disputed":10000,"refunded":1000,"contested":8000,"conceded":1000,`,
        `"liability":{"party":"issuer","why":"chip_read"},"defense":"Goods were delivered",`,
        `"defenses":[{"name":"Goods were delivered","contested":8000,"unmet":[]}],`,
        `"evidence":[{"id":"bill","supports":["itemized_receipt","delivered"]},`,
        `{"id":"box","supports":["delivered"]},{"id":"early","supports":["delivered"]},`,
        `{"id":"back","supports":["refund"]}],`,
        `"set_aside":[{"id":"other","why":"other_card"},{"id":"stray","why":"transaction_shared"}]}`,
      ].join("")
    ) + "\n"
}

test "a record that differs only in its day, and has the payment's amount, shares nothing" {
  batch = Document {
    ..document("batch", terminal(each(Method.chip, :keyed))),
    date: march(each(9, 11)),
  }

  expect report_on([slip(), bill(), batch, numbered_box()]) == """
    {contested.replace("; the order was paid for by this payment", "")}
      batch: its date doesn't fit the payment's

    """
}

fn batch_for(take order: Name) -> Document {
  document("batch", terminal(), order: order, date: march(11))
}

test "another day's record shares the number if a link gives another order than the record's" {
  link = each(slip(), bill(), document("declined", terminal(approved: false), order: "7"))
  expect objection(each(numbered_box(), back()), [link, batch_for("8")]) == transaction_shared
  expect objection(numbered_box(), [link, batch_for("7")]) is none
  expect objection(numbered_box(), [link, document("b", terminal(), order: "8"), batch_for("7")])
    == transaction_shared
}

test "a parcel's order or a refund's doesn't show that another day's record shares the number" {
  early = Document { ..each(numbered_box(order: "7"), back("7")), id: "early", date: march(10) }
  expect objection(numbered_box(), [early, batch_for("8")]) is none
}

test "an approved record that differs in more than its day shares the number" {
  var near = List.filled(5, document("other", terminal()))
  near[0].purchase.card = "1111"
  near[1].purchase.currency = "USD"
  near[2].purchase.order = "8"
  near[3] = Document { ..near[3], date: march(9), details: terminal(amount: 2500) }
  near[4] = Document { ..next_customer(), details: terminal() }
  expect objection(each(numbered_box(), back()), [near[each(0..5)]], "7") == transaction_shared
}

test "only the shop's approved record of another payment with the number shares it" {
  var near = List.filled(5, next_customer())
  near[0].details = terminal(approved: false)
  near[1].details = samples.receipt()
  near[2].purchase.merchant = "bakery"
  near[3].purchase.transaction = none
  near[4] = document("tip", terminal(amount: 11_000))
  expect objection(each(numbered_box(), back()), [near[each(0..5)]]) is none
}

test "the payment's card answers only the records that have another" {
  var on_card = numbered_box(), later = Document { ..next_customer(), id: "later", date: march(13) }
  on_card.purchase.card = "4242"
  later.purchase.card = if each(true, false) { "4242" } else { none }
  expect objection(on_card, [next_customer(), later]) == transaction_shared
  expect objection(Document { ..on_card, date: march(12) }, [later, next_customer()]) is none
}

test "an uncertain document needs an order that's known, undoubted and unshared" {
  tried = each(numbered_box(order: "7"), back("7"))
  expect objection(tried, [next_customer(), slip()]) is none
  expect objection(tried, [next_customer()], "7") is none
  expect objection(tried, [next_customer()]) == transaction_shared
  expect objection(tried, [next_customer(), slip(), document("b", terminal(), order: "8")])
    == transaction_shared
  expect objection(tried, [next_customer(), slip(), document("b", terminal(), "T2", "7")])
    == transaction_shared
}

test "an uncertain parcel's order doesn't tie it if another purchase's receipt has that order" {
  theirs = document("theirs", samples.receipt(), "T2", "7")
  expect objection(numbered_box(order: "7"), [next_customer(), bill(), theirs])
    == transaction_shared
}

test "a shared number outranks a return number, and a contradiction is told first" {
  expect objection(back("R-7"), [next_customer(), slip()]) == transaction_shared
  expect objection(back("R-7"), [next_customer(), slip()], "7") == :mismatch(:other_order)

  var theirs = numbered_box()
  theirs.purchase.card = "1111"
  expect objection(theirs, [next_customer()]) == :mismatch(:other_card)
}

test "an uncertain parcel is no link" {
  by_order = document("back", refund(1), none, "7")
  declined = document("declined", terminal(approved: false), order: "7")
  expect objection(by_order, [next_customer(), numbered_box(order: "7")]) == :mismatch(:no_link)
  expect objection(by_order, [next_customer(), numbered_box(order: "7"), declined])
    == :flaw(:link_set_aside)
}

test "an uncertain parcel isn't listed as the link" {
  priced = Document { ..bill(), purchase: Reference { merchant: "shop", order: "7" } }
  expect report_on([next_customer(), numbered_box(order: "7"), priced, slip()]).contains("""
    Evidence to send:
      box: goods were delivered
      slip: the order was paid for by this payment
      bill: a receipt lists the goods; goods were delivered
    Set aside:
    """)
}

test "a parcel isn't listed as the link if the listed link is all that makes it uncertain" {
  priced = Document { ..bill(), purchase: Reference { merchant: "shop", order: "7" } }
  expect report_on([batch_for("8"), numbered_box(order: "7"), priced, slip()]).contains("""
    Evidence to send:
      box: goods were delivered
      slip: the order was paid for by this payment
      bill: a receipt lists the goods; goods were delivered
    Set aside:
    """)
}

// Another customer's sale on the payment's day, which the terminal also numbered T1.
fn their_slip() -> Document {
  document("other-slip", terminal(), order: "400", card: "1111")
}

fn their_bill() -> Document { document("other-bill", bill().details, order: "400") }

test "another customer's receipt isn't sent" {
  var ours = document("slip", terminal()), collected = their_bill()
  ours.purchase.card = "4242"
  if edit collected.details is :receipt(receipt) {
    receipt.signed = true
    receipt.handed_over = true
  }

  var both = delivery_rules
  both.reasons[0].defenses.push(Defense {
    name: "Goods were collected",
    requires: [:handed_over, :signed_receipt],
  })

  expect report_on([ours, their_slip(), collected], rules: both) == """
    Dispute D1: Goods not received, 100.00 EUR
    Recommendation: accept
      Refunded:  0.00 EUR
      Contested: 0.00 EUR
      Conceded:  100.00 EUR
    Liable for the card read: the issuer, as the card's chip was read
    Defenses:
      Goods were delivered: nothing shows that a receipt lists the goods, or that goods were delivered
      Goods were collected: nothing shows that the goods were handed over at the counter, or that the cardholder signed a receipt
    Evidence to send: none
    Set aside:
      other-slip: it's for another card
      other-bill: its transaction number is also used by another purchase

    """
}

test "a receipt is another card's only if an approved record has all of its numbers and its day" {
  var near = List.filled(9, their_slip())
  near[0].details = terminal(approved: false)
  near[1].details = samples.receipt()
  near[2].purchase.merchant = "bakery"
  near[3].purchase.transaction = "T2"
  near[4].purchase.transaction = none
  near[5].purchase.order = "401"
  near[6].purchase.card = "4242"
  near[7].purchase.card = none
  near[8].date = march(each(9, 11))
  expect objection(their_bill(), [near[each(0..9)]]) is none
}

test "a receipt with the card, with no order or with the dispute's order isn't another card's" {
  var on_card = their_bill(), orderless = their_bill()
  on_card.purchase.card = "4242"
  orderless.purchase.order = none
  expect objection(each(on_card, orderless), [their_slip()]) is none
  expect objection(their_bill(), [their_slip()], "400") is none
}

test "another card's receipt doesn't make the payment's own batch record another payment" {
  var on_card = numbered_box()
  on_card.purchase.card = "4242"
  expect objection(on_card, [slip(), batch_for("7"), their_slip(), their_bill()]) is none
}
