import ./records { Details, Line, Receipt }
import ./samples { document, parcel, refund, terminal }
import ./verdicts { listed_ids, verdict_on }

const sample_rules: [u8] = embed "../examples/rules.json"
const sample_case: [u8] = embed "../examples/missing-parcel.json"

fn verdict_for(reason: Name, documents: [Document]) -> Verdict {
  dispute = Dispute { ..samples.dispute(), reason }
  verdict_on(documents, dispute, Rules.from_json(sample_rules))
}

fn collected(total: Amount) -> Details {
  lines: List<Line> = [Line { item: "vase", quantity: 1, amount: total }]
  :receipt(Receipt { total, lines, signed: true, handed_over: true })
}

test "an order that was partly delivered, partly refunded and partly lost is contested in part" {
  verdict = judge(Rules.from_json(sample_rules), Case.from_json(sample_case))
  expect verdict.split == Split { refunded: 2200, contested: 8800, conceded: 2200 }
  expect verdict.split.recommendation() == :contest_in_part
  expect listed_ids(verdict) == ["receipt-315", "refund-88", "parcel-A1"]
  expect verdict.set_aside.map(aside => aside.id) == ["parcel-A2", "parcel-B1"]
  expect verdict.findings.map(finding => finding.unmet) == [[], [:handed_over, :signed_receipt]]
}

test "a counterfeit claim turns on how the card was read" {
  chip = verdict_for("counterfeit", [document("slip", terminal(:chip)), document("box", parcel())])
  expect chip.liability == :chip_read and chip.split.recommendation() == :contest
  expect listed_ids(chip) == ["slip"]

  swipe = verdict_for("counterfeit", [document("slip", terminal(:swipe))])
  expect swipe.liability == :chip_bypassed and swipe.split.recommendation() == :accept
  expect swipe.defense is none and listed_ids(swipe) == []
}

test "a chip read doesn't answer a claim that the goods never came" {
  verdict = verdict_for("not_received", [document("slip", terminal(:chip))])
  expect verdict.liability == :chip_read and verdict.split.recommendation() == :accept
}

test "another purchase's chip read is no defense" {
  verdict = verdict_for("counterfeit", [document("slip", terminal(:chip), "T2")])
  expect verdict.liability is none and verdict.split.recommendation() == :accept
}

test "a refunded payment is contested with the refund alone" {
  verdict =
    verdict_for("counterfeit", [document("slip", terminal()), document("back", refund(10_000))])
  expect verdict.split == Split { refunded: 10_000, contested: 0, conceded: 0 }
  expect verdict.split.recommendation() == :contest and listed_ids(verdict) == ["back"]
}

test "an overcharge is conceded, and the agreed price contested" {
  verdict = verdict_for("wrong_amount", [document("bill", collected(1000))])
  expect verdict.split == Split { refunded: 0, contested: 1000, conceded: 9000 }
}

test "the defense that contests most is chosen, and the first in a tie" {
  bill = document("bill", collected(10_000))
  expect verdict_for("not_received", [bill]).defense?.name == "Goods were collected"
  expect verdict_for("not_received", [bill, document("box", parcel())]).defense?.name
    == "Goods were delivered"
}

test "the example rules answer a double charge with the order's balance" {
  record = samples.order_record(15_000, [samples.listed("T0", 3, 5000)])
  verdict = verdict_for("duplicate", [document("slip", terminal()), record])
  expect verdict.defense?.name == "Amount was due" and verdict.split.contested == 10_000
  expect listed_ids(verdict) == ["sale", "slip"]
}

test "a document that's handed in twice is refused" {
  back = document("back", refund(5000))
  expect verdict_for("counterfeit", [back, back]) fails RepeatedDocument { id: "back" }
}
