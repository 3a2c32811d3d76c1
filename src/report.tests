import ./reasons { Rules }
import ./records { Case }
import ./samples

const sample_rules: [u8] = embed "../examples/rules.json"
const sample_case: [u8] = embed "../examples/missing-parcel.json"

test money {
  13_205, "EUR" => "132.05 EUR"
  5, "USD"      => "0.05 USD"
  500, "JPY"    => "500 JPY"
  1005, "KWD"   => "1.005 KWD"
}

test "the text gives the advice, the evidence and what was set aside" {
  case = Case.from_json(sample_case)
  expect as_text(case.dispute, disputes.judge(Rules.from_json(sample_rules), case)) == """
    Dispute CB-2041: Goods not received, 132.00 EUR
    Recommendation: contest in part
      Refunded:  22.00 EUR
      Contested: 88.00 EUR
      Conceded:  22.00 EUR
    Liable for the card read: the issuer, as the card's chip was read
    Defenses:
      Goods were delivered (chosen): contests 88.00 EUR
      Goods were collected: nothing shows that the goods were handed over at the counter, or that the cardholder signed a receipt
    Evidence to send:
      receipt-315: a receipt lists the goods; goods were delivered; the order was paid for by this payment
      refund-88: money was refunded
      parcel-A1: goods were delivered
    Set aside:
      parcel-A2: the parcel wasn't delivered
      parcel-B1: it's for another order

    """
}

test "the JSON says the same in codes" {
  case = Case.from_json(sample_case.replace(`"amount": 2200`, `"amount": 1000`))
  expect as_json(case.dispute, disputes.judge(Rules.from_json(sample_rules), case))
    == json.pretty(
      [
        `{"dispute":"CB-2041","reason":"not_received","recommendation":"contest_in_part",`,
        `"currency":"EUR","disputed":13200,"refunded":1000,"contested":8800,"conceded":3400,`,
        `"liability":{"party":"issuer","why":"chip_read"},"defense":"Goods were delivered",`,
        `"defenses":[{"name":"Goods were delivered","contested":8800,"unmet":[]},`,
        `{"name":"Goods were collected","contested":0,"unmet":["handed_over","signed_receipt"]}],`,
        `"evidence":[{"id":"receipt-315","supports":["itemized_receipt","delivered","link"]},`,
        `{"id":"refund-88","supports":["refund"]},{"id":"parcel-A1","supports":["delivered"]}],`,
        `"set_aside":[{"id":"parcel-A2","why":"not_delivered"},{"id":"parcel-B1","why":"other_order"}]}`,
      ].join("")
    ) + "\n"
}

test "a case with no documents is accepted, and its id can't forge a line" {
  dispute = Dispute {
    ..samples.dispute(),
    id: "D1\nRecommendation: contest",
    reason: "counterfeit",
  }

  verdict = disputes.judge(Rules.from_json(sample_rules), Case { dispute, documents: [] })
  lines = as_text(dispute, verdict)
  expect lines.lines().filter(line => line.starts_with("Rec")) == ["Recommendation: accept"]
  expect lines.contains("Liable for the card read: unknown")
  expect lines.ends_with("Evidence to send: none\nSet aside: none\n")
  expect as_json(dispute, verdict).contains(`"liability": null`)
}
