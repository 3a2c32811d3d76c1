import random
import ./plans { Plan }
import ./reasons { Defense, Reason, Rules }
import ./records { Case }
import ./samples

const sample_rules: [u8] = embed "../examples/rules.json"
const sample_case: [u8] = embed "../examples/missing-parcel.json"

test money {
  13_205, "EUR" => "132.05 EUR"
  5, "USD"      => "0.05 USD"
  500, "JPY"    => "500 JPY"
  1005, "KWD"   => "1.005 KWD"
  500, "XOF"    => "500 XOF"
  1005, "CLF"   => "0.1005 CLF"
}

test explanation {
  :mismatch(:other_merchant)     => "it's from another merchant"
  :mismatch(:other_transaction)  => "it's for another transaction"
  :mismatch(:other_card)         => "it's for another card"
  :mismatch(:other_currency)     => "it's in another currency"
  :mismatch(:other_order)        => "it's for another order"
  :mismatch(:wrong_date)         => "its date doesn't fit the payment's"
  :mismatch(:no_link)            => "nothing ties it to the payment"
  :mismatch(:order_in_doubt)     => "the payment's documents disagree on its order"
  :mismatch(:order_shared)       => "its order number is also used by another purchase"
  :mismatch(:transaction_shared) => "its transaction number is also used by another purchase"
  :mismatch(:other_payment)      => "it's for another payment of this order"
  :mismatch(:payment_unknown)    => "it doesn't say which payment was refunded"
  :flaw(:declined)               => "the payment wasn't approved"
  :flaw(:readings_conflict)      => "the terminal records disagree on how the card was read"
  :flaw(:not_completed)          => "the refund hasn't gone through"
  :flaw(:not_delivered)          => "the parcel wasn't delivered"
  :flaw(:after_dispute)          => "the parcel arrived after the dispute was filed"
  :flaw(:wrong_address)          => "the parcel isn't shown to have gone to the receipt's address"
  :flaw(:link_set_aside)         => "what ties its order to the payment was set aside"
}

test "the text gives the advice, the evidence and what was set aside" {
  case = Case.from_json(sample_case)
  expect as_text(case.dispute, disputes.judge(Rules.from_json(sample_rules), case)) == """
    Dispute CB-2041: Goods not received, 132.00 EUR
    Recommendation: contest in part
      Refunded:  22.00 EUR
      Contested: 88.00 EUR
      Conceded:  22.00 EUR
    Liable for the card read: the issuer, as the card's chip was read
    Defenses:
      Goods were delivered (chosen): contests 88.00 EUR
      Goods were collected: nothing shows that the goods were handed over at the counter, or that the cardholder signed a receipt
    Evidence to send:
      receipt-315: a receipt lists the goods; goods were delivered; the order was paid for by this payment
      refund-88: money was refunded
      parcel-A1: goods were delivered
    Set aside:
      parcel-A2: the parcel wasn't delivered
      parcel-B1: it's for another order

    """
}

test "the JSON gives the advice, the evidence and what was set aside, in codes" {
  case = Case.from_json(sample_case.replace(`"amount": 2200`, `"amount": 1000`))
  expect as_json(case.dispute, disputes.judge(Rules.from_json(sample_rules), case))
    == json.pretty(
      [
        `{"dispute":"CB-2041","reason":"not_received","recommendation":"contest_in_part",`,
        `"currency":"EUR","disputed":13200,"refunded":1000,"contested":8800,"conceded":3400,`,
        `"liability":{"party":"issuer","why":"chip_read"},"defense":"Goods were delivered",`,
        `"defenses":[{"name":"Goods were delivered","contested":8800,"unmet":[]},`,
        `{"name":"Goods were collected","contested":0,"unmet":["handed_over","signed_receipt"]}],`,
        `"evidence":[{"id":"receipt-315","supports":["itemized_receipt","delivered","link"]},`,
        `{"id":"refund-88","supports":["refund"]},{"id":"parcel-A1","supports":["delivered"]}],`,
        `"set_aside":[{"id":"parcel-A2","why":"not_delivered"},{"id":"parcel-B1","why":"other_order"}]}`,
      ].join("")
    ) + "\n"
}

test "a case with no documents is accepted, and its id can't forge a line" {
  dispute = Dispute {
    ..samples.dispute(),
    id: "D1\nRecommendation: contest",
    reason: "counterfeit",
  }

  verdict = disputes.judge(Rules.from_json(sample_rules), Case { dispute, documents: [] })
  lines = as_text(dispute, verdict)
  expect lines.lines().filter(line => line.starts_with("Rec")) == ["Recommendation: accept"]
  expect lines.contains("Liable for the card read: unknown")
  expect lines.ends_with("Evidence to send: none\nSet aside: none\n")
  expect as_json(dispute, verdict).contains(`"liability": null`)
}

test "a defense that's listed twice is chosen once" {
  defense = Defense { name: "Goods were delivered", requires: [:delivered] }
  reason = Reason { code: "reason", title: "Reason", defenses: [defense, defense] }
  case = Case { dispute: samples.dispute(), documents: [samples.document("box", samples.parcel())] }
  expect as_text(case.dispute, disputes.judge(Rules { reasons: [reason] }, case)).contains("""
    Defenses:
      Goods were delivered (chosen): contests 100.00 EUR
      Goods were delivered: contests 100.00 EUR
    Evidence to send:
    """)
}

// No claim covers the reports, so these read them back and compare them with the verdict.
fn for_verdicts<E>(seed: u64, check: fn(Dispute, Verdict) fails E) {
  var rng = random.new(seed)
  for at in 0..20 {
    var plan = if at % 2 == 0 { Plan.draw(edit rng) } else { Plan.draw_shipments(edit rng) }

    // Rules may repeat a defense, or only its name.
    if rng.below(2) == 0 { plan.defenses += plan.defenses.reversed() }
    if rng.below(4) == 0 {
      for edit defense in plan.defenses { defense.name = "defense" }
    }

    check(plan.dispute(), plan.judge(plan.documents()))
  }
}

test "the JSON has the verdict's amounts, party and documents" (seed: u64) {
  for_verdicts(seed, (dispute, verdict) => {
    read = json.decode_strict<Summary>(as_json(dispute, verdict))
    split = verdict.split
    expect (read.refunded, read.contested, read.conceded)
      == (split.refunded, split.contested, split.conceded)
    expect read.disputed == read.refunded + read.contested + read.conceded
    expect read.recommendation == split.recommendation()
    expect read.liability?.party == verdict.liability?.party
    expect read.defense == verdict.defense?.name
    expect read.defenses.map(one => (one.contested, one.unmet))
      == verdict.findings.map(one => (one.contested, one.unmet))
    expect read.evidence.map(one => one.id) == verdict.evidence.map(one => one.document.id)
    expect read.evidence.map(one => one.supports.size)
      == verdict.evidence.map(one => one.purposes.size)
    expect read.set_aside.map(one => one.id) == verdict.set_aside.map(one => one.id)
  })
}

fn after(text: Str, label: Str) -> Text {
  line = text.lines().first_where(one => one.starts_with(label)) else panic("it has the label")
  line.trim_prefix(label).trim()
}

fn cents(text: Str, label: Str) -> Int? {
  after(text, label).trim_suffix(" EUR").replace(".", "").to_int()
}

// What comes before the colon on each line under the title.
fn entries(text: Str, title: Str) -> List<Text> {
  var found = List<Text>(), is_inside = false
  for line in text.lines() {
    if not line.starts_with("  ") {
      is_inside = line.starts_with(title)
    } else if is_inside {
      found.push(line.trim().cut(':').0)
    }
  }

  found
}

test "the text has the verdict's amounts, party and documents" (seed: u64) {
  for_verdicts(seed, (dispute, verdict) => {
    text = as_text(dispute, verdict)
    expect cents(text, "  Refunded:") == verdict.split.refunded
    expect cents(text, "  Contested:") == verdict.split.contested
    expect cents(text, "  Conceded:") == verdict.split.conceded
    expect after(text, "Recommendation:") == match verdict.split.recommendation() {
      :contest => "contest"
      :contest_in_part => "contest in part"
      :accept => "accept"
    }

    expect after(text, "Liable for the card read:").cut(',').0 == match verdict.liability?.party {
      some(:issuer) => "the issuer"
      some(:merchant) => "the merchant"
      none => "unknown"
    }

    // The first defense that contests the most is marked, and no other.
    var names: List<Text> = verdict.findings.map(one => one.defense.name)
    best = verdict.findings.find_where(one => one.contested == verdict.split.contested)
    if best is some(at) and verdict.split.contested > 0 { names[at] += " (chosen)" }
    expect entries(text, "Defenses") == names
    expect entries(text, "Evidence to send") == verdict.evidence.map(one => one.document.id)
    expect entries(text, "Set aside") == verdict.set_aside.map(one => one.id)
  })
}

test "a receipt that's listed for its address says so" {
  expect describe(:address) == "a parcel went to the address on this receipt"
  expect purpose_code(:address) == "address"
}
