// When a parcel or a refund that names only an order number is taken to be this payment's.
import ./records { Document, Name, Packed }
import ./samples { bill, box, document, march, receipt, refund, slip, terminal }
import ./verdicts { accepted, contested, report_on }

fn declined(take transaction: Name = "T0", day: Int = 10) -> Document {
  document("declined", terminal(approved: false), transaction, "7", march(day))
}

fn reprint() -> Document { Document { ..bill(), id: "copy", date: march(22) } }

test "a declined first try doesn't cost the shop its parcel" {
  expect report_on([declined(), slip(), bill(), box()]) == """
    {contested}
      declined: it's for another transaction

    """
}

test "a declined first try doesn't make the shop pay a refund twice" {
  back = document("back", refund(10_000), none, "7", date: march(17))
  expect report_on([declined(), slip(), back]) == """
    Dispute D1: Goods not received, 100.00 EUR
    Recommendation: contest
      Refunded:  100.00 EUR
      Contested: 0.00 EUR
      Conceded:  0.00 EUR
    Liable for the card read: the issuer, as the card's chip was read
    Defenses:
      Goods were delivered: nothing shows that a receipt lists the goods, or that goods were delivered
    Evidence to send:
      slip: the order was paid for by this payment
      back: money was refunded
    Set aside:
      declined: it's for another transaction

    """
}

test "an approved record of another transaction casts doubt on the order number" {
  other = document("other", terminal(), "T2", "7")
  expect report_on([declined(), slip(), bill(), box(), other]) == """
    {accepted}
      declined: it's for another transaction
      box: its order number is also used by another purchase
      other: it's for another transaction

    """
}

test "another transaction's receipt casts doubt on the order, though its approval names no order" {
  paid = [document("other", terminal(), "T0"), document("its bill", receipt(), "T0", "7")]
  expect report_on(paid + [declined(), slip(), bill(), box()]) == """
    {accepted}
      other: it's for another transaction
      its bill: it's for another transaction
      declined: it's for another transaction
      box: its order number is also used by another purchase

    """
}

test "a declined try casts doubt if its transaction was approved that day with no order" {
  other = document("other", terminal(), "T0")
  expect report_on([declined(), other, slip(), bill(), box()]) == """
    {accepted}
      declined: it's for another transaction
      other: it's for another transaction
      box: its order number is also used by another purchase

    """
}

test "only the shop's approval that day, with no order, shows that a try went through" {
  var near = List.filled(6, document("other", terminal(), "T0"))
  near[0].details = terminal(approved: false)
  near[1].details = receipt()
  near[2].date = march(11)
  near[3].purchase.merchant = "bakery"
  near[4].purchase.transaction = "T2"
  near[5].purchase.order = "8"
  expect report_on([declined(), near[each(0..6)], slip(), bill(), box()]).starts_with(contested)
}

test "a declined try that names no transaction, or the payment's, never went through" {
  transaction: Name? = if each(true, false) { "T1" } else { none }
  var tries: List<Document> = [declined(day: 9), document("other", terminal())]
  for edit one in tries {
    one.date = march(9)
    one.purchase.transaction = transaction
  }

  expect report_on(tries + [slip(), bill(), box()]).starts_with(contested)
}

test "a declined record from a later day casts doubt on the order number" {
  expect report_on([slip(), bill(), box(), declined("T2", 11)]) == """
    {accepted}
      box: its order number is also used by another purchase
      declined: it's for another transaction

    """
}

test "a reprinted receipt doesn't cost the shop its parcel" {
  expect report_on([slip(), bill(), box(), reprint()]) == """
    {contested}
      copy: its date doesn't fit the payment's

    """
}

test "a reprint and another card's earlier try cast no doubt on the order that the dispute gives" {
  var dispute = samples.dispute(), other_card = declined(day: 9)
  dispute.payment.order = "7"
  other_card.purchase.card = "1111"
  some_goods =
    box(:items([Packed { item: "teapot", quantity: 1 }, Packed { item: "mug", quantity: 1 }]))
  expect report_on([other_card, slip(), bill(), some_goods, reprint()], dispute) == """
    Dispute D1: Goods not received, 100.00 EUR
    Recommendation: contest in part
      Refunded:  0.00 EUR
      Contested: 70.00 EUR
      Conceded:  30.00 EUR
    Liable for the card read: the issuer, as the card's chip was read
    Defenses:
      Goods were delivered (chosen): contests 70.00 EUR
    Evidence to send:
      bill: a receipt lists the goods; goods were delivered
      box: goods were delivered
    Set aside:
      declined: it's for another transaction
      copy: its date doesn't fit the payment's

    """
}

test "a receipt that differs from a reprint in any way casts doubt on the order number" {
  var near = List.filled(7, reprint())
  near[0].details = receipt(4000)
  near[1].details = receipt(10_001)
  near[2].date = march(9)
  near[3].purchase.transaction = none
  near[4].purchase.transaction = "T2"
  near[5].purchase.card = "1111"
  near[6].purchase.currency = "USD"
  why = List.filled(4, "its date doesn't fit the payment's")
    + ["it's for another transaction", "it's for another card", "it's in another currency"]

  at = each(0..7)
  expect report_on([slip(), bill(), box(), near[at]]) == """
    {accepted}
      box: its order number is also used by another purchase
      copy: {why[at]}

    """
}

test "a parcel's address may be in capitals, which Greek writes without accents" {
  var addressed = bill(), sent = box()
  if edit addressed.details is :receipt(paper) { paper.ship_to = "Ερμού 1, Αθήνα" }
  if edit sent.details is :delivery(label) { label.address = "ΕΡΜΟΥ 1 ΑΘΗΝΑ" }
  expect report_on([slip(), addressed, sent]) == "{contested} none\n"
}
