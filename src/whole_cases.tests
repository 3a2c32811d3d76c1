// Judges generated cases, and compares each verdict with a plain model and with related cases.
import random
import sim
import ./amounts { Split }
import ./disputes { Verdict }
import ./matching { Mismatch }
import ./reasons { Defense, Reason, Requirement, Rules }
import ./records {
  Amount, Case, Credit, Currency, Details, Dispute, Document, LastFour, Line, Name, Packed, Reading,
  Receipt, Reference, TerminalRecord,
}
import ./samples
import ./screening { SetAside }

// The order is a teapot for 60.00 and four mugs at 10.00.
table Paper      | details: Details {
  chip           | samples.terminal(:chip)
  keyed          | samples.terminal(:keyed)
  declined       | samples.terminal(:chip, approved: false)
  bill           | :receipt(Receipt { total: 10_000, lines: order_lines() })
  signed_for_80  | :receipt(Receipt { total: 8000, signed: true })
  everything     | samples.parcel()
  teapot         | samples.parcel(:items([Packed { item: "teapot", quantity: 1 }]), signed: true)
  three_mugs     | samples.parcel(:items([Packed { item: "mug", quantity: 3 }]))
  refund_25      | samples.refund(2500)
  refund_one_mug | samples.refund(1000, [Credit { item: "mug", amount: 1000 }])
}

fn order_lines() -> List<Line> {
  [
    Line { item: "teapot", quantity: 1, amount: 6000 },
    Line { item: "mug", quantity: 4, amount: 4000 },
  ]
}

type Tie = transaction | both | order | other_purchase | other_card
data Sheet { paper: Paper, tie: Tie }

// Records that contradict the payment, yet have its order number. The payment is T1, on the 10th.
table Stray      | paper: Paper   | transaction: Name | day: Int | casts_doubt: Bool {
  first_try      | :declined      | "T0"              | 10       | false
  earlier_try    | :declined      | "T0"              | 9        | false
  later_try      | :declined      | "T3"              | 11       | true
  second_payment | :chip          | "T3"              | 10       | true
  reprint        | :bill          | "T1"              | 22       | false
  later_receipt  | :signed_for_80 | "T1"              | 22       | true
}

data Plan {
  disputed: Amount,
  deducted: Amount,
  requires: List<Requirement>,
  sheets: List<Sheet>,
  strays: List<Stray>,
}

fn Plan.draw(edit rng: random.Rng) -> Plan {
  needs = [Requirement.issuer_liable, :signed_receipt, :delivered, :signed_delivery]
  var plan = Plan {
    disputed: [10_000, 10_000, 7500, 3000][rng.below(4)],
    deducted: 0,
    requires: [],
    sheets: [],
    strays: [],
  }

  if plan.disputed < 10_000 and rng.below(2) == 0 { plan.deducted = 2500 }
  for _ in 0..=rng.below(2) { plan.requires.push(needs[rng.below(needs.size)]) }
  for _ in 0..rng.below(14) {
    paper = Paper.all[rng.below(Paper.all.size)]
    plan.sheets.push(Sheet { paper, tie: Tie.all[rng.below(Tie.all.size)] })
  }

  while rng.below(3) == 0 { plan.strays.push(Stray.all[rng.below(Stray.all.size)]) }
  plan
}

fn Plan.documents(self) -> List<Document> {
  var documents = List<Document>()
  for at, sheet in @sheets {
    var document = samples.document("{at}", sheet.paper.details)
    match sheet.tie {
      :transaction => {}
      :both => document.purchase.order = "7"
      :order => document = samples.document("{at}", sheet.paper.details, none, "7")
      :other_purchase => document = samples.document("{at}", sheet.paper.details, "T2", "8")
      :other_card => document.purchase.card = "1111"
    }

    documents.push(document)
  }

  for at, stray in @strays {
    document = samples.document("stray {at}", stray.paper.details, stray.transaction, "7")
    documents.push(Document { ..document, date: samples.march(stray.day) })
  }

  documents
}

fn Plan.judge(self, documents: [Document]) -> Verdict {
  defense = Defense { name: "defense", requires: @requires }
  rules = Rules { reasons: [Reason { code: "reason", title: "Reason", defenses: [defense] }] }
  dispute = Dispute { ..samples.dispute(@disputed), deducted_refunds: @deducted }
  disputes.judge(rules, Case { dispute, documents: copy documents })
}

// The model's view of which papers count. It calls none of the library.
fn Plan.counted(self) -> List<Paper> {
  ours = @sheets.filter(sheet => sheet.tie is :transaction | :both and sheet.paper != :declined)
  conflict = ours.any(sheet => sheet.paper == :chip) and ours.any(sheet => sheet.paper == :keyed)
  direct = ours.filter(sheet => not (conflict and sheet.paper is :chip | :keyed))
  by_order = @sheets.filter(
    sheet => sheet.tie == :order
      and sheet.paper is not :chip | :keyed | :declined
      and direct.any(link => link.tie == :both)
      and not @strays.any(stray => stray.casts_doubt)
  )

  (direct + by_order).map(sheet => sheet.paper)
}

// How much of the 100.00 the shop can't account for under one requirement.
fn unexplained(papers: [Paper], requirement: Requirement) -> Int {
  if requirement == :issuer_liable {
    return if papers.has(:chip) { 0 } else { 10_000 }
  }

  if requirement == :signed_receipt {
    return if papers.has(:signed_for_80) { 2000 } else { 10_000 }
  }

  unsigned_counts = requirement == :delivered
  if unsigned_counts and papers.has(:everything) { return 0 }
  mugs = if unsigned_counts { 3 * papers.count(paper => paper == :three_mugs) } else { 0 }
  if not papers.has(:bill) or (mugs == 0 and not papers.has(:teapot)) { return 10_000 }
  missing_mugs = max(4 - mugs - papers.count(paper => paper == :refund_one_mug), 0)
  1000 * missing_mugs + if papers.has(:teapot) { 0 } else { 6000 }
}

fn Plan.model(self) -> Split {
  papers = @counted()
  general = 2500 * papers.count(paper => paper == :refund_25)
  paid_back = general + 1000 * papers.count(paper => paper == :refund_one_mug)
  refunded = min(max(paid_back - @deducted, 0), @disputed)
  gap = @requires.map(needed => unexplained(papers, needed)).max() else panic("there's one")
  conceded = min(max(gap - general, 0), @disputed - refunded)
  Split { refunded, contested: @disputed - refunded - conceded, conceded }
}

fn for_plans<E>(seed: u64, check: fn(Plan) fails E) {
  var rng = random.new(seed)
  for _ in 0..20 { check(Plan.draw(edit rng)) }
}

test "the amounts match a plain model" (seed: u64) {
  for_plans(seed, plan => {
    verdict = plan.judge(plan.documents())
    expect verdict.split == plan.model()
    expect verdict.findings[0].contested == verdict.split.contested
  })
}

test "the listed documents are enough by themselves, and none can be spared" (seed: u64) {
  for_plans(seed, plan => {
    verdict = plan.judge(plan.documents())
    listed = verdict.evidence.map(exhibit => exhibit.document)
    expect plan.judge(listed).split == verdict.split
    for spared in listed {
      expect plan.judge(listed.filter(document => document != spared)).split != verdict.split
    }
  })
}

test "another purchase's documents change nothing" (seed: u64) {
  for_plans(seed, plan => {
    all = plan.documents()
    ours = all.filter(one => one.purchase.transaction != "T2" and one.purchase.card is none)
    expect Verdict { ..plan.judge(all), set_aside: [] }
      == Verdict { ..plan.judge(ours), set_aside: [] }
  })
}

// Wherever it's filed, `extra` adds its own line to those set aside, and changes nothing else.
fn Plan.expect_only_set_aside(self, extra: Document, why: Mismatch) {
  plain = @judge(@documents())
  var documents = @documents()
  documents.insert(Sim.below(documents.size + 1), extra)
  verdict = @judge(documents)
  expect verdict.set_aside.has(SetAside { id: extra.id, objection: :mismatch(why) })
  others = verdict.set_aside.filter(aside => aside.id != extra.id)
  expect Verdict { ..verdict, set_aside: others } == plain
}

test "a declined try under another transaction is only set aside" (
  seed: u64,
  amount: Amount,
  reading: Reading,
  card: LastFour?,
  currency: Currency?,
) {
  for_plans(seed, plan => {
    order: Name? = if Sim.below(4) == 0 { "8" } else { "7" }
    declined = Document {
      id: "try",
      date: samples.march(10 - Sim.below(3)),
      purchase: Reference { merchant: "shop", transaction: "T0", order, card, currency },
      details: :terminal(TerminalRecord { amount, approved: false, reading }),
    }

    plan.expect_only_set_aside(declined, :other_transaction)
  })
}

// The copy may show anything, such as a signature or an address that the original lacks.
test "a reprint is only set aside" (seed: u64, receipt: Receipt) {
  for_plans(seed, plan => {
    var reprint =
      samples.document("copy", :receipt(Receipt { ..receipt, total: 10_000 }), order: "7")
    reprint.date = samples.march(11 + Sim.below(21))
    if Sim.below(2) == 0 { reprint.purchase.card = "4242" }
    if Sim.below(2) == 0 { reprint.purchase.currency = "EUR" }
    plan.expect_only_set_aside(reprint, :wrong_date)
  })
}

test "the documents' order doesn't change the amounts or who is liable" (seed: u64) {
  for_plans(seed, plan => {
    forward = plan.judge(plan.documents())
    backward = plan.judge(plan.documents().reversed())
    expect forward.split == backward.split and forward.liability == backward.liability
  })
}

// Here the amounts and quantities are any that the types allow, and every document is this sale's.
test "odd amounts never lead the shop to pay back more than it was paid" (
  dispute: Dispute,
  defense: Defense,
  given: List<Details>,
) {
  payment = dispute.payment
  purchase = Reference { merchant: payment.merchant, transaction: payment.transaction }
  var documents = List<Document>(), paid_back: i128 = 0
  for at, details in given {
    documents.push(Document { id: "{at}", date: payment.date, purchase, details })
    if details is :refund(refund) and refund.status == :completed { paid_back += refund.amount }
  }

  rules = Rules { reasons: [Reason { code: dispute.reason, title: "Reason", defenses: [defense] }] }
  verdict = disputes.judge(rules, Case { dispute, documents })
  expect verdict.split.conceded == 0 or paid_back + verdict.split.conceded <= payment.amount
  expect verdict.split.contested == verdict.findings[0].contested
}
