// Which goods defend this payment's own receipt, when the order's other payments have goods too.
import json
import random
import ./disputes { Verdict }
import ./reasons { Requirement }
import ./records {
  Amount, Credit, Delivery, Details, Dispute, Document, Line, Name, OrderRecord, Packed, Quantity,
  Receipt,
}
import ./samples { bill, box, document, listed, march, order_record, packed, parcel, refund, slip }
import ./verdicts { accepted, json_on, listed_ids, report_on, rules_for, verdict_on }

// Each payment is for two mugs, at 10.00 each.
fn dispute() -> Dispute {
  var for_two = samples.dispute(2000)
  for_two.payment.amount = 2000
  for_two
}

fn paid_by(transactions: [Name]) -> Document {
  payments = transactions.map(one => listed(one, if one == "T1" { 10 } else { 3 }, 2000))
  Document {
    ..order_record(),
    details: :order(OrderRecord { total: 2000 * payments.size, payments }),
  }
}

fn sold(quantity: Quantity) -> Details {
  total: Amount = 1000 * Int(quantity)
  :receipt(Receipt { total, lines: [Line { item: "mug", quantity, amount: total }] })
}

fn in_two() -> List<Document> {
  [
    paid_by(["T0", "T1"]),
    document("bill-0", sold(2), "T0", "7"),
    document("bill-1", sold(2), "T1", "7"),
  ]
}

test "the first payment's parcel doesn't defend the second's lost goods" {
  transaction: Name? = if each(true, false) { "T0" } else { none }
  first = document("box-0", parcel(packed("mug", 2)), transaction, "7", date: march(5))
  lost =
    document("box-1", :delivery(Delivery { status: :lost, contents: packed("mug", 2) }), "T1", "7")
  expect report_on(in_two() + [first, lost], dispute()) == """
    Dispute D1: Goods not received, 20.00 EUR
    Recommendation: accept
      Refunded:  0.00 EUR
      Contested: 0.00 EUR
      Conceded:  20.00 EUR
    Liable for the card read: unknown, as there's no usable terminal record
    Defenses:
      Goods were delivered: nothing shows that goods were delivered
    Evidence to send: none
    Set aside:
      box-1: the parcel wasn't delivered

    """
}

test "a double charge is accepted, though its parcel lists the goods" {
  var listing =
    box(:items([Packed { item: "teapot", quantity: 1 }, Packed { item: "mug", quantity: 4 }]))
  if each(false, true) { listing.purchase.transaction = "T1" }
  twice = order_record(10_000, [listed("T0", 10, 10_000)])
  expect report_on([twice, slip(), bill(), listing]) == "{accepted} none\n"
}

test "another payment's refund doesn't make up for this payment's lost goods" {
  teapot = box(packed("teapot"))
  canceled = document("back", refund(2000, [Credit { item: "mug", amount: 2000 }]), "T0", "7")
  record = order_record(12_000, [listed("T0", 3, 2000)])
  expect report_on([record, canceled, bill(), teapot]).contains("Conceded:  40.00 EUR")
}

// What's contested if that payment is the one that's disputed.
fn amount_contested(documents: [Document], take transaction: Name = "T1") -> Int {
  var disputed = dispute()
  if transaction != "T1" { disputed.payment.date = march(3) }
  disputed.payment.transaction = transaction
  verdict_on(documents, disputed).split.contested
}

// Each mug of the order arrives, is refunded or is lost, so the right answers are known.
test "disputes on all of an order's payments never contest more than arrived" (seed: u64) {
  var rng = random.new(seed)
  for _ in 0..20 {
    payers: List<Name> = if rng.below(2) == 0 { ["T0", "T1"] } else { ["T0", "T1", "T2"] }
    var documents =
      [paid_by(payers)][..] + payers.map(one => document("bill {one}", sold(2), one, "7"))
    var arrived = List.filled(payers.size, 0), named = List.filled(payers.size, 0)
    for mug in 0..2 * payers.size {
      at = mug / 2
      match rng.below(6) {
        0 => {}
        1 => documents.push(
          document("{mug}", refund(1000, [Credit { item: "mug", amount: 1000 }]), payers[at], "7")
        )
        else => {
          transaction: Name? = if rng.below(2) == 0 { payers[at] } else { none }
          documents.push(document("{mug}", parcel(packed("mug", 1)), transaction, "7"))
          arrived[at] += 1000
          if transaction is not none { named[at] += 1000 }
        }
      }
    }

    // A payment never gets more than its own goods, or less than the parcels that name it.
    for at, payer in payers {
      found = amount_contested(documents, payer)
      expect named[at] <= found <= arrived[at]
      if arrived.all(value => value == 2000) { expect found == 2000 }
    }
  }
}

fn sent(take transaction: Name?, quantity: Quantity, signed: Bool = false) -> Document {
  document(
    "{transaction else "order"} box of {quantity}",
    parcel(packed("mug", quantity), signed),
    transaction,
    "7",
  )
}

test "a parcel that names only the order goes first to what the others still await" {
  expect amount_contested(in_two() + [sent(none, 3)]) == 1000
  expect amount_contested(in_two() + [sent(none, 2), sent("T0", 1)]) == 1000
  expect amount_contested(in_two() + [sent(none, 2), sent("T0", 2)]) == 2000
  expect amount_contested(in_two() + [sent(none, 1), sent("T1", 1)]) == 1000
  expect amount_contested(in_two() + [sent("T0", 4)]) == 0
}

test "a payment's receipts count at each item's highest quantity" {
  expect amount_contested(in_two() + [document("copy", sold(each(1, 2)), "T0", "7"), sent(none, 3)])
    == 1000

  line = Line { item: "mug", quantity: 1, amount: 0 }
  three_lines =
    document("copy", :receipt(Receipt { total: 0, lines: [line, line, line] }), "T0", "7")
  expect amount_contested(in_two() + [three_lines, sent(none, 4)]) == 1000
}

test "each payment awaits its own goods, whatever another was sent" {
  bills = in_two()[1..] + [document("bill-2", sold(2), "T2", "7")]
  in_three = [paid_by(["T0", "T1", "T2"])][..] + bills
  expect amount_contested(in_three + [sent(none, 5)]) == 1000
  expect amount_contested(in_three + [sent(none, 3), sent("T0", 4)]) == 1000
}

test "without its receipt, another payment's goods go unnoticed" {
  expect amount_contested([
    paid_by(["T0", "T1"]),
    document("bill-1", sold(2), "T1", "7"),
    sent(none, 2),
  ]) == 2000
}

fn verdict_needing(requires: [Requirement], documents: [Document]) -> Verdict {
  verdict_on(documents, dispute(), rules_for("Reason", "Defense", copy requires))
}

test "the others' parcels needn't be signed for, and one signature isn't used twice" {
  signed = sent(none, 2, signed: true)
  theirs = each(sent("T0", 2), document("all", parcel(), "T0", "7"))
  expect verdict_needing([:signed_delivery], in_two() + [signed, theirs]).split.contested == 2000
  expect verdict_needing([:signed_delivery], in_two() + [signed, sent(none, 3)]).split.contested
    == 0
}

test "the others' receipts and parcels aren't listed for what they await" {
  expect listed_ids(verdict_needing([:delivered], in_two() + [sent("T0", 2), sent(none, 2)]))
    == ["bill-1", "order box of 2"]
  expect listed_ids(verdict_needing([:delivered], in_two() + [sent(none, 1), sent(none, 3)]))
    == ["bill-1", "order box of 1", "order box of 3"]
  expect listed_ids(verdict_needing([:delivered], in_two() + [sent(none, 3)]))
    == ["sale", "bill-1", "order box of 3"]
}

fn at_door(take sheet: Document, take address: Name) -> Document {
  if edit sheet.details is :receipt(receipt) { receipt.ship_to = address }
  if edit sheet.details is :delivery(parcel) { parcel.address = address }
  sheet
}

// By itself, that receipt would show that the only listed parcel may have been T0's.
test "another payment's parcel is listed with its receipt if the list would otherwise back less" {
  documents = [
    paid_by(["T0", "T1"]),
    at_door(document("bill-0", sold(2), "T0", "7"), "1 Elm St"),
    at_door(document("bill-1", sold(2), "T1", "7"), "2 Oak St"),
    at_door(sent("T0", 2), "1 Elm St"),
    at_door(sent(none, 2, signed: true), "1 Elm St"),
  ]

  requires = [each(Requirement.delivered, :signed_delivery)]
  verdict = verdict_needing(requires, documents)
  expect verdict.split.contested == 2000
  expect verdict.evidence.map(exhibit => exhibit.document) == documents
  expect verdict.evidence[3].purposes == [:requirement(:delivered)]
}

test "the report contests the one mug that's left after the other payment's two" {
  expect report_on(in_two() + [box(packed("mug", 3))], dispute()) == """
    Dispute D1: Goods not received, 20.00 EUR
    Recommendation: contest in part
      Refunded:  0.00 EUR
      Contested: 10.00 EUR
      Conceded:  10.00 EUR
    Liable for the card read: unknown, as there's no usable terminal record
    Defenses:
      Goods were delivered (chosen): contests 10.00 EUR
    Evidence to send:
      sale: the order was paid for by this payment
      bill-1: a receipt lists the goods; goods were delivered
      box: goods were delivered
    Set aside: none

    """
}

test "the JSON lists another payment's unsigned parcel as delivered" {
  first = document("box-0", parcel(packed("mug", 2)), "T0", "7", march(5))
  second = document("box", parcel(packed("mug", 2), signed: true), none, "7", march(12))
  documents = [
    paid_by(["T0", "T1"]),
    at_door(document("bill-0", sold(2), "T0", "7", march(3)), "1 Elm St"),
    at_door(first, "1 Elm St"),
    at_door(document("bill-1", sold(2), "T1", "7"), "2 Oak St"),
    at_door(second, "1 Elm St"),
  ]

  expected = [
    `{"dispute":"D1","reason":"reason","recommendation":"contest","currency":"EUR",`,
    `"disputed":2000,"refunded":0,"contested":2000,"conceded":0,"liability":null,`,
    `"defense":"Goods were signed for","defenses":[{"name":"Goods were signed for",`,
    `"contested":2000,"unmet":[]}],"evidence":[{"id":"sale",`,
    `"supports":["link"]},{"id":"bill-0","supports":["signed_delivery",`,
    `"address"]},{"id":"box-0","supports":["delivered"]},{"id":"bill-1",`,
    `"supports":["signed_delivery"]},{"id":"box","supports":["signed_delivery"]}],`,
    `"set_aside":[]}`,
  ]

  rules = rules_for("Goods not received", "Goods were signed for", [:signed_delivery])
  expect json_on(documents, dispute(), rules) == json.pretty(expected.join("")) + "\n"
}
