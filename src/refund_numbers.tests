// When a refund with another transaction number is taken to be this payment's.
import json
import ./records { Amount, Credit, Details, Document, Name, OrderRecord, Refund }
import ./samples {
  bill, box, document, listed, march, order_record, packed, parcel, receipt, refund, slip, terminal,
}
import ./screening { Objection }
import ./verdicts {
  accepted, contested, json_on, objection, order_shared, other_transaction, report_on, rules_for,
}

fn back(amount: Amount = 1000, take transaction: Name = "T9") -> Document {
  document("back", refund(amount), transaction, "7", march(17), "4242")
}

// Why the refund is set aside, and why the parcel is.
fn outcome(tried: Document, others: [Document] = []) -> (Objection?, Objection?) {
  (objection(tried, others + [slip()]), objection(box(), others + [slip(), tried]))
}

test "a refund that names the order and the card is taken, and casts no doubt" {
  var tried = Document { ..back(), date: march(each(10, 17, 25)) }
  if each(true, false) { tried.purchase.currency = "EUR" }
  expect outcome(tried) == (none, none)
}

test "a refund with a number of its own casts no doubt, though it hasn't gone through" {
  details: Details = :refund(Refund { amount: 1000, status: each(:pending, :failed) })
  expect outcome(Document { ..back(), details }) == (:flaw(:not_completed), none)
}

test "a refund that lacks what a number of its own takes is judged as another transaction's" {
  var near = List.filled(10, back())
  near[0].purchase.card = none
  near[1].purchase.card = "1111"
  near[2].purchase.currency = "USD"
  near[3].date = march(9)
  near[4].details = receipt()
  near[5].details = parcel()
  near[6].details = terminal()
  near[7].purchase.order = none
  near[8].purchase.order = "8"
  near[9].purchase.merchant = "bakery"
  expect outcome(near[each(0..7)]) == (other_transaction, order_shared)
  expect outcome(near[each(7, 8)]) == (other_transaction, none)
  expect outcome(near[9]) == (:mismatch(:other_merchant), none)
}

test "a refund with a number of its own needs the payment to have one order, and is no link" {
  expect objection(back(), [], "7") is none
  expect objection(back(), []) == other_transaction
  expect objection(box(), [back()]) == :mismatch(:no_link)
  expect objection(back(), [slip(), document("bill", receipt(), order: "8")]) == other_transaction

  declined = document("declined", terminal(approved: false), order: "7")
  expect objection(back(), [declined]) == :flaw(:link_set_aside)
  expect objection(back(), [order_record(), document("other", refund(1), "T8", "7", march(12))])
    == :flaw(:link_set_aside)
}

fn record_of(take order: Name, take transaction: Name) -> Document {
  record = OrderRecord { total: 10_000, payments: [listed(transaction, 19, 10_000)] }
  document("other", :order(record), none, order, march(12))
}

test "a number that's another payment's isn't the refund's own" {
  sales = [
    document("other", terminal(), "T9", "7", march(10), "4242"),
    document("other", terminal(), "T9", "8", march(17)),
    document("other", terminal(), "T9", none, march(2)),
    document("other", terminal(), "T9", none, march(17)),
    document("other", receipt(), "T9", "8", march(12)),
    record_of("8", "T9"),
  ]
  expect outcome(back(), [sales[each(0..6)]]) == (other_transaction, order_shared)
}

test "a later, declined, other card's or other shop's payment doesn't take a refund's number" {
  var near = List.filled(4, document("other", terminal(), "T9", "8", march(12)))
  near[0].date = march(18)
  near[1].details = terminal(approved: false)
  near[2].purchase.card = "1111"
  near[3].purchase.merchant = "bakery"
  expect outcome(back(), [near[each(0..4)]]) == (none, none)
}

test "the first of the payments with a refund's number is the one that matters" {
  sales = [
    document("other", terminal(), "T9", "8", march(18)),
    document("first", terminal(), "T9", "8", march(12)),
  ]
  expect outcome(back(), sales) == (other_transaction, order_shared)
  expect outcome(back(), sales.reversed()) == (other_transaction, order_shared)
}

test "a refund under its own number isn't taken if the order's other payment may be on the card" {
  sales = [
    document("other", terminal(), "T2", "7", march(10), "4242"),
    document("other", terminal(), "T2", "7", march(17)),
    document("other", terminal(), none, "7", march(2)),
    document("other", terminal(amount: 7000), "T1", "7", march(12)),
    document("other", receipt(), "T2", "7", march(12)),
    record_of("7", "T2"),
    record_of("7", "T1"),
  ]
  expect outcome(back(), [sales[each(0..7)]]) == (other_transaction, order_shared)

  retried = document("other", terminal(approved: false), "T2", "7", march(9))
  approval = document("approval", terminal(), "T2", none, march(9))
  expect outcome(back(), [retried, approval]) == (other_transaction, order_shared)
}

test "a refund under its own number is taken though its order is shared, if not by such a payment" {
  doubts = [
    document("other", terminal(), "T2", "7", march(12), "1111"),
    document("other", receipt(), "T2", "7", march(12), "1111"),
    document("other", terminal(), "T2", "7", march(18)),
    document("other", terminal(approved: false), "T2", "7", march(12)),
    document("other", terminal(), "T1", "7", march(11)),
    document("other", receipt(4000), "T1", "7", march(12)),
    document("other", refund(1), "T8", "7", march(12)),
  ]
  expect outcome(back(), [doubts[each(0..7)]]) == (none, order_shared)
}

fn on_other_card(take transaction: Name) -> Document {
  document("theirs", terminal(), transaction, none, march(12), "1111")
}

test "a paper goes with another card's payment only by its transaction and day, and with no card" {
  expect outcome(back(), [on_other_card("T9"), document("other", receipt(), "T9", "8", march(12))])
    == (none, none)
  expect outcome(back(), [on_other_card("T2"), document("other", receipt(), "T2", "7", march(12))])
    == (none, order_shared)

  rivals = [
    document("other", receipt(), "T9", "8", march(11)),
    document("other", receipt(), "T2", "7", march(12)),
    document("other", receipt(), "T9", "8", march(12), "4242"),
    document("other", terminal(), "T9", "8", march(12), "4242"),
  ]
  expect outcome(back(), [on_other_card("T9"), rivals[each(0..4)]])
    == (other_transaction, order_shared)
}

test "a payment is on other cards only by the shop's approvals, if none has the payment's card" {
  cardless = document("other", receipt(), "T2", "7", march(12))
  var near = List.filled(2, on_other_card("T2"))
  near[0].details = terminal(approved: false)
  near[1].purchase.merchant = "bakery"
  expect outcome(back(), [cardless, near[each(0, 1)]]) == (other_transaction, order_shared)

  on_ours = document("ours", terminal(), "T2", none, march(12), "4242")
  expect outcome(back(), [cardless, on_other_card("T2"), on_ours])
    == (other_transaction, order_shared)
}

test "a try on this card is no payment on it, if it then went through on another" {
  tried = document("other", terminal(approved: false), "T2", "7", march(12), "4242")
  expect outcome(back(), [tried, on_other_card("T2")]) == (none, order_shared)
}

test "a record of several payments sets aside a refund under its own number, whatever their cards" {
  in_two = order_record(13_000, [listed("T0", 12, 3000)])
  expect outcome(back(), [in_two, on_other_card("T0")]) == (:mismatch(:payment_unknown), none)
}

test "a refund under its own number is taken only if the order record has one payment" {
  expect outcome(back(), [order_record()]) == (none, none)

  in_two = order_record(13_000, [listed("T0", each(4, 19), each(0, 3000))])
  expect outcome(back(), [in_two]) == (:mismatch(:payment_unknown), none)
}

// Judged without the record, this list would give the same amounts, with T0 for the refund's own.
test "a listed payment's refund to the same card stays that payment's, and keeps the record listed" {
  var dispute = samples.dispute(7000)
  dispute.deducted_refunds = 3000
  dispute.payment.order = "7"
  invoice = Document { ..bill(), purchase: box().purchase }
  in_two = order_record(10_000, [listed("T0", 4, 3000)])
  expect report_on([invoice, box(), back(3000, "T0"), in_two], dispute) == """
    Dispute D1: Goods not received, 70.00 EUR
    Recommendation: contest
      Refunded:  0.00 EUR
      Contested: 70.00 EUR
      Conceded:  0.00 EUR
    Liable for the card read: unknown, as there's no usable terminal record
    Defenses:
      Goods were delivered (chosen): contests 70.00 EUR
    Evidence to send:
      sale: the order was paid for by this payment
      bill: a receipt lists the goods; goods were delivered
      box: goods were delivered
      back: another payment of the order was refunded
    Set aside: none

    """
}

// This report lacks only the lines under "Set aside".
const refunded_in_part = """
  Dispute D1: Goods not received, 100.00 EUR
  Recommendation: contest
    Refunded:  10.00 EUR
    Contested: 90.00 EUR
    Conceded:  0.00 EUR
  Liable for the card read: the issuer, as the card's chip was read
  Defenses:
    Goods were delivered (chosen): contests 90.00 EUR
  Evidence to send:
    bill: a receipt lists the goods; goods were delivered; the order was paid for by this payment
    box: goods were delivered
    back: money was refunded
  Set aside:
  """

test "a delivered order with a small refund is contested" {
  expect report_on([slip(), bill(), box(), back()]) == "{refunded_in_part} none\n"
}

test "a refund counts though another card's sale had its number that day" {
  sale = document("other", terminal(amount: 500), "T9", none, march(17), "1111")
  expect report_on([slip(), bill(), box(), back(), sale]) == """
    {refunded_in_part}
      other: it's for another transaction

    """
}

test "a refund counts though another card's old sale had its number, on a receipt with no card" {
  sale = document("other", terminal(amount: 500), "T9", "12", march(1), "1111")
  old_bill = document("old-bill", receipt(500), "T9", "12", march(1))
  expect report_on([slip(), bill(), box(), back(), sale, old_bill]) == """
    {refunded_in_part}
      other: it's for another transaction
      old-bill: it's for another transaction

    """
}

test "a pending refund doesn't cost the shop its parcel" {
  pending = Document { ..back(), details: :refund(Refund { amount: 1000, status: :pending }) }
  expect report_on([slip(), bill(), box(), pending]) == """
    {contested}
      back: the refund hasn't gone through

    """
}

test "a refund with another number and no card costs the shop its parcel" {
  var cardless = back()
  cardless.purchase.card = none
  expect report_on([slip(), bill(), box(), cardless]) == """
    {accepted}
      box: its order number is also used by another purchase
      back: it's for another transaction

    """
}

fn for_mugs(take id: Name, take transaction: Name, amount: Amount) -> Document {
  details = refund(amount, [Credit { item: "mug", amount }])
  Document { ..back(amount, transaction), id, details }
}

test "a refund under its own number may name goods, or have been deducted" {
  var dispute = samples.dispute(8000)
  dispute.deducted_refunds = 2000
  teapot = box(packed("teapot"))
  documents = [bill(), teapot, for_mugs("first", "T8", 2000), for_mugs("second", "T9", 1000)]
  expect report_on(documents, dispute) == """
    Dispute D1: Goods not received, 80.00 EUR
    Recommendation: contest in part
      Refunded:  10.00 EUR
      Contested: 60.00 EUR
      Conceded:  10.00 EUR
    Liable for the card read: unknown, as there's no usable terminal record
    Defenses:
      Goods were delivered (chosen): contests 60.00 EUR
    Evidence to send:
      bill: a receipt lists the goods; goods were delivered; the order was paid for by this payment
      box: goods were delivered
      first: money was refunded
      second: money was refunded
    Set aside: none

    """
}

test "an order record of one payment is the refund's link" {
  invoice = Document { ..bill(), id: "invoice", date: march(3), purchase: box().purchase }
  expect report_on([order_record(), invoice, box(), back()]) == """
    Dispute D1: Goods not received, 100.00 EUR
    Recommendation: contest
      Refunded:  10.00 EUR
      Contested: 90.00 EUR
      Conceded:  0.00 EUR
    Liable for the card read: unknown, as there's no usable terminal record
    Defenses:
      Goods were delivered (chosen): contests 90.00 EUR
    Evidence to send:
      sale: the order was paid for by this payment
      invoice: a receipt lists the goods; goods were delivered
      box: goods were delivered
      back: money was refunded
    Set aside: none

    """
}

const refund_rules = rules_for("Refund not received", "Sale was final", [:final_sale])

test "a full refund on the payment's day is listed with its link" {
  var full = Document { ..back(10_000), date: march(10) }
  full.purchase.currency = "EUR"
  expect report_on([slip(), full], rules: refund_rules) == """
    Dispute D1: Refund not received, 100.00 EUR
    Recommendation: contest
      Refunded:  100.00 EUR
      Contested: 0.00 EUR
      Conceded:  0.00 EUR
    Liable for the card read: the issuer, as the card's chip was read
    Defenses:
      Sale was final: nothing shows that a receipt says that the sale was final
    Evidence to send:
      slip: the order was paid for by this payment
      back: money was refunded
    Set aside: none

    """
}

test "a refund under its own number is set aside if nothing gives the payment an order" {
  expect report_on([document("slip", terminal()), back(10_000)], rules: refund_rules) == """
    Dispute D1: Refund not received, 100.00 EUR
    Recommendation: accept
      Refunded:  0.00 EUR
      Contested: 0.00 EUR
      Conceded:  100.00 EUR
    Liable for the card read: the issuer, as the card's chip was read
    Defenses:
      Sale was final: nothing shows that a receipt says that the sale was final
    Evidence to send: none
    Set aside:
      back: it's for another transaction

    """
}

test "a refund under its own number needs no link to the dispute's order, and may be late" {
  var dispute = samples.dispute()
  dispute.payment.order = "7"
  late = Document { ..back(4000), date: march(22) }
  expected = [
    `{"dispute":"D1","reason":"reason","recommendation":"contest_in_part","currency":"EUR",`,
    `"disputed":10000,"refunded":4000,"contested":0,"conceded":6000,`,
    `"liability":{"party":"issuer","why":"chip_read"},"defense":null,`,
    `"defenses":[{"name":"Sale was final","contested":0,"unmet":["final_sale"]}],`,
    `"evidence":[{"id":"back","supports":["refund"]}],"set_aside":[]}`,
  ]

  expect json_on([slip(), late], dispute, refund_rules) == json.pretty(expected.join("")) + "\n"
}
