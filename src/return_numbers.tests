// When a refund that names the payment's transaction counts, whatever order it names.
import ./records { Amount, Credit, Document, Name }
import ./samples { bill, box, document, march, packed, refund, slip, terminal }
import ./verdicts { accepted, contested, report_on }

fn back(take order: Name, amount: Amount = 10_000, take items: List<Credit> = []) -> Document {
  document("back", refund(amount, items), order: order, date: march(17))
}

fn next_sale() -> Document { document("next", terminal(amount: 2500), "T2", "8") }

const refunded = """
  Dispute D1: Goods not received, 100.00 EUR
  Recommendation: contest
    Refunded:  100.00 EUR
    Contested: 0.00 EUR
    Conceded:  0.00 EUR
  Liable for the card read: the issuer, as the card's chip was read
  Defenses:
    Goods were delivered: nothing shows that goods were delivered
  Evidence to send:
    back: money was refunded
  Set aside:
  """

test "a refund under a return number counts" {
  var dispute = samples.dispute()
  if each(true, false) { dispute.payment.order = "7" }
  expect report_on([slip(), bill(), back("R-7")], dispute) == "{refunded} none\n"
}

test "a return number doesn't put the order in doubt" {
  teapot = box(packed("teapot"))
  mugs = back("R-7", 4000, [Credit { item: "mug", amount: 4000 }])
  expect report_on([slip(), bill(), teapot, mugs]) == """
    Dispute D1: Goods not received, 100.00 EUR
    Recommendation: contest
      Refunded:  40.00 EUR
      Contested: 60.00 EUR
      Conceded:  0.00 EUR
    Liable for the card read: the issuer, as the card's chip was read
    Defenses:
      Goods were delivered (chosen): contests 60.00 EUR
    Evidence to send:
      bill: a receipt lists the goods; goods were delivered; the order was paid for by this payment
      back: money was refunded
      box: goods were delivered
    Set aside: none

    """
}

test "a refund counts though the payment's order is in doubt" {
  declined = document("declined", terminal(approved: false), order: "6")
  expect report_on([declined, slip(), bill(), back("7")]) == """
    Dispute D1: Goods not received, 100.00 EUR
    Recommendation: contest
      Refunded:  100.00 EUR
      Contested: 0.00 EUR
      Conceded:  0.00 EUR
    Liable for the card read: unknown, as there's no usable terminal record
    Defenses:
      Goods were delivered: nothing shows that a receipt lists the goods, or that goods were delivered
    Evidence to send:
      back: money was refunded
    Set aside:
      declined: the payment's documents disagree on its order
      slip: the payment's documents disagree on its order
      bill: the payment's documents disagree on its order

    """
}

test "a refund for another transaction's order is taken for a typo" {
  expect report_on([slip(), bill(), box(), next_sale(), back("8", 2500)]) == """
    {contested}
      next: it's for another transaction
      back: it's for another order

    """
}

test "only the shop's approved record of another transaction shows a typo" {
  var near = List.filled(4, next_sale())
  near[0].details = terminal(approved: false)
  near[1].details = samples.receipt()
  near[2].purchase.merchant = "bakery"
  near[3].purchase.transaction = none
  expect report_on([slip(), bill(), near[each(0..4)], back("8")]).starts_with(refunded)
}

test "a refund is no link" {
  var plain: List<Document> = [slip(), bill()]
  for edit one in plain { one.purchase.order = none }
  expect report_on(plain + [box(), back("7", 0)]) == """
    {accepted}
      box: nothing ties it to the payment

    """
}
