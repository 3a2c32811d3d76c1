// Whole verdicts on order 315, a teapot and four mugs for 100.00, as it's paid for in several ways.
import json
import time
import ./records {
  Amount, Details, Dispute, Document, ListedPayment, Name, OrderRecord, Payment, Receipt,
}
import ./samples { document, packed, parcel, refund, terminal }
import ./verdicts { json_on, report_on, rules_for }

fn date(month: Int, day: Int) -> time.Date {
  time.Date.of(2026, month, day) else panic("the tests give real dates")
}

const opened = date(10, 20)
const paid = date(11, 2)

fn sale(take payments: List<ListedPayment>) -> Document {
  document("sale", :order(OrderRecord { total: 10_000, payments }), none, "315", payments[0].date)
}

fn in_full(take transaction: Name) -> ListedPayment {
  ListedPayment { transaction, date: paid, amount: 10_000 }
}

fn in_two() -> Document {
  sale([
    ListedPayment { transaction: "T0", date: opened, amount: 3000 },
    ListedPayment { transaction: "T1", date: paid, amount: 7000 },
  ])
}

fn goods(is_collected: Bool = false) -> Details {
  lines = samples.teapot_and_mugs()
  :receipt(Receipt { total: 10_000, lines, signed: is_collected, handed_over: is_collected })
}

fn invoice() -> Document { document("invoice", goods(), none, "315", opened) }

fn deposit() -> Document {
  document("deposit", terminal(:keyed, 3000), "T0", "315", opened, "1111")
}

fn balance() -> Document {
  document("balance", terminal(:chip, 7000), "T1", "315", paid, "4242")
}

fn box() -> Document { document("box", parcel(), none, "315", date(11, 5)) }

fn dispute_of(amount: Amount) -> Dispute {
  payment = Payment { ..samples.payment(), date: paid, amount }
  Dispute { id: "D1", reason: "reason", filed: date(12, 1), amount, payment }
}

const collection_rules =
  rules_for("Goods not received", "Goods were collected", [:handed_over, :signed_receipt])

test "an invoice from ahead of the payment defends the balance" {
  expect report_on([invoice(), deposit(), balance(), box(), in_two()], dispute_of(7000)) == """
    Dispute D1: Goods not received, 70.00 EUR
    Recommendation: contest
      Refunded:  0.00 EUR
      Contested: 70.00 EUR
      Conceded:  0.00 EUR
    Liable for the card read: the issuer, as the card's chip was read
    Defenses:
      Goods were delivered (chosen): contests 70.00 EUR
    Evidence to send:
      sale: the order was paid for by this payment
      invoice: a receipt lists the goods; goods were delivered
      box: goods were delivered
    Set aside:
      deposit: it's for another payment of this order

    """
}

test "an early invoice is set aside once a payment that the record doesn't list has the order" {
  unlisted = document("unlisted", terminal(:chip, 2500), "T2", "315", date(11, 3))
  documents = [invoice(), deposit(), balance(), box(), in_two(), unlisted]
  expect report_on(documents, dispute_of(7000)) == """
    Dispute D1: Goods not received, 70.00 EUR
    Recommendation: accept
      Refunded:  0.00 EUR
      Contested: 0.00 EUR
      Conceded:  70.00 EUR
    Liable for the card read: the issuer, as the card's chip was read
    Defenses:
      Goods were delivered: nothing shows that a receipt lists the goods, or that goods were delivered
    Evidence to send: none
    Set aside:
      invoice: its date doesn't fit the payment's
      deposit: it's for another transaction
      box: its order number is also used by another purchase
      sale: its order number is also used by another purchase
      unlisted: it's for another transaction

    """
}

test "each refund counts against its own payment" {
  teapot = document("box", parcel(packed("teapot")), none, "315", date(10, 28))
  back0 = document("back0", refund(1000), "T0", "315", date(10, 30), "1111")
  var back1 = document("back1", refund(500), "T1", "315", date(11, 9))
  back1.purchase.order = none
  loose = document("loose", refund(700), none, "315", date(11, 10))
  documents = [in_two(), invoice(), deposit(), balance(), teapot, back0, back1, loose]
  expect json_on(documents, dispute_of(7000))
    == json.pretty(
      [
        `{"dispute":"D1","reason":"reason","recommendation":"contest_in_part","currency":"EUR",`,
        `"disputed":7000,"refunded":500,"contested":4000,"conceded":2500,`,
        `"liability":{"party":"issuer","why":"chip_read"},"defense":"Goods were delivered",`,
        `"defenses":[{"name":"Goods were delivered","contested":4000,"unmet":[]}],`,
        `"evidence":[{"id":"sale","supports":["link"]},{"id":"invoice",`,
        `"supports":["itemized_receipt","delivered"]},{"id":"box","supports":["delivered"]},`,
        `{"id":"back0","supports":["other_refund"]},{"id":"back1","supports":["refund"]}],`,
        `"set_aside":[{"id":"deposit","why":"other_payment"},{"id":"loose",`,
        `"why":"payment_unknown"}]}`,
      ].join("")
    ) + "\n"
}

test "goods may be collected later, up to the filing" {
  documents = [
    sale([in_full("T1")]),
    document("slip", terminal(), "T1", "315", paid),
    document("pickup", goods(is_collected: true), "T1", "315", date(11, 9)),
    document("copy", goods(), none, "315", date(12, 3)),
  ]

  expect report_on(documents, dispute_of(10_000), collection_rules) == """
    Dispute D1: Goods not received, 100.00 EUR
    Recommendation: contest
      Refunded:  0.00 EUR
      Contested: 100.00 EUR
      Conceded:  0.00 EUR
    Liable for the card read: the issuer, as the card's chip was read
    Defenses:
      Goods were collected (chosen): contests 100.00 EUR
    Evidence to send:
      sale: the order was paid for by this payment
      pickup: the goods were handed over at the counter; the cardholder signed a receipt
    Set aside:
      copy: its date doesn't fit the payment's

    """
}

test "the balance's receipt defends the deposit" {
  var dispute = dispute_of(3000)
  dispute.payment = Payment { ..dispute.payment, transaction: "T0", date: opened, card: "1111" }
  documents = [
    in_two(),
    document("deposit", terminal(:chip, 3000), "T0", "315", opened),
    document("declined", terminal(:chip, 7000, approved: false), "T7", "315", paid),
    balance(),
    document("pickup", goods(is_collected: true), "T1", "315", paid, "4242"),
  ]

  expect report_on(documents, dispute, collection_rules) == """
    Dispute D1: Goods not received, 30.00 EUR
    Recommendation: contest
      Refunded:  0.00 EUR
      Contested: 30.00 EUR
      Conceded:  0.00 EUR
    Liable for the card read: the issuer, as the card's chip was read
    Defenses:
      Goods were collected (chosen): contests 30.00 EUR
    Evidence to send:
      sale: the order was paid for by this payment
      pickup: the goods were handed over at the counter; the cardholder signed a receipt
    Set aside:
      declined: it's for another transaction
      balance: it's for another payment of this order

    """
}

// The whole order was charged as T0, and again as T1.
fn charged_twice(refunds: [Document]) -> Text {
  rules = rules_for("Charged twice", "Amount was due", [:approved, :amount_due])
  dispute = Dispute { ..dispute_of(10_000), already_paid_order: "315" }
  documents = [
    sale([in_full("T0"), in_full("T1")]),
    document("twin", terminal(), "T0", "315", paid),
    document("slip", terminal(), "T1", "315", paid),
  ]

  report_on(documents + refunds, dispute, rules)
}

test "a second charge for the whole order wasn't due" {
  expect charged_twice([]) == """
    Dispute D1: Charged twice, 100.00 EUR
    Recommendation: accept
      Refunded:  0.00 EUR
      Contested: 0.00 EUR
      Conceded:  100.00 EUR
    Liable for the card read: the issuer, as the card's chip was read
    Defenses:
      Amount was due: nothing shows that the payment was due on top of the order's other payments
    Evidence to send: none
    Set aside:
      twin: it's for another payment of this order

    """
}

test "a second charge was due if the first was refunded, with or without the order's number" {
  var back = document("back", refund(10_000), "T0", "315", date(11, 3))
  if each(false, true) { back.purchase.order = none }
  expect charged_twice([back]) == """
    Dispute D1: Charged twice, 100.00 EUR
    Recommendation: contest
      Refunded:  0.00 EUR
      Contested: 100.00 EUR
      Conceded:  0.00 EUR
    Liable for the card read: the issuer, as the card's chip was read
    Defenses:
      Amount was due (chosen): contests 100.00 EUR
    Evidence to send:
      sale: the payment was due on top of the order's other payments; the order was paid for by this payment
      slip: the payment was approved
      back: another payment of the order was refunded
    Set aside:
      twin: it's for another payment of this order

    """
}

test "a receipt for the balance alone needs no record in the list" {
  rules = rules_for("Incorrect amount", "Amount was signed for", [:signed_receipt])
  bill = document("bill", :receipt(Receipt { total: 6500, signed: true }), "T1", "315", paid)
  expect report_on([in_two(), deposit(), balance(), bill], dispute_of(7000), rules) == """
    Dispute D1: Incorrect amount, 70.00 EUR
    Recommendation: contest in part
      Refunded:  0.00 EUR
      Contested: 65.00 EUR
      Conceded:  5.00 EUR
    Liable for the card read: the issuer, as the card's chip was read
    Defenses:
      Amount was signed for (chosen): contests 65.00 EUR
    Evidence to send:
      bill: the cardholder signed a receipt
    Set aside:
      deposit: it's for another payment of this order

    """
}
