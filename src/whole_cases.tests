// Judges generated cases, and compares each verdict with a plain model and with related cases.
import random
import sim
import ./disputes { Verdict }
import ./matching { Mismatch }
import ./model
import ./plans { Plan, Twin }
import ./reasons { Defense, Reason, Requirement, Rules }
import ./records {
  Amount, Case, Currency, Details, Dispute, Document, LastFour, ListedPayment, Name, OrderRecord,
  Payment, Reading, Receipt, Reference, Refund, TerminalRecord,
}
import ./samples
import ./screening { SetAside }

fn for_plans<E>(seed: u64, check: fn(Plan) fails E) {
  var rng = random.new(seed)
  for _ in 0..40 { check(Plan.draw(edit rng)) }
}

// The other tests would pass on cases that all came to nothing.
test "the generated cases reach every requirement, and choose among defenses" {
  var rng = random.new(1), met = Set<Requirement>(), chosen = Set<Text>()
  for _ in 0..400 {
    plan = Plan.draw(edit rng)
    if plan.judge(plan.documents()).defense is some(defense) {
      met.extend(defense.requires)
      _ = chosen.add(defense.name)
    }
  }

  expect met == Set.of(Requirement.all)
  expect chosen.size == 3
}

test "the generated shipments often list a receipt for its address" {
  var rng = random.new(1), found = 0
  for _ in 0..200 {
    plan = Plan.draw_shipments(edit rng)
    if plan.judge(plan.documents()).evidence.any(one => one.purposes.has(:address)) { found += 1 }
  }

  expect found >= 20
}

test "the generated refunds with a number of their own are often used, and often not" {
  var rng = random.new(1), used = 0, set_aside = 0
  for _ in 0..400 {
    plan = Plan.draw(edit rng)
    ids = plan.judge(plan.documents()).set_aside.map(aside => aside.id)
    for sheet in plan.sheets.filter(one => one.tie == :own_number) {
      if ids.has(sheet.id) { set_aside += 1 } else { used += 1 }
    }
  }

  expect used >= 20 and set_aside >= 20
}

fn expect_as_modeled(plan: Plan) {
  verdict = plan.judge(plan.documents())
  counted = model.counted(plan)
  var used = counted.map(sheet => sheet.id)
  if model.ledger(plan) is not none { used.push("sale") }
  expect verdict.set_aside.map(aside => aside.id)
    == plan.documents().map(one => one.id).filter(id => not used.has(id))
  expect verdict.liability?.party == model.liable(counted)

  splits = plan.defenses.map(defense => model.split(plan, counted, defense.requires))
  expect verdict.findings.map(finding => finding.contested) == splits.map(split => split.contested)
  expect verdict.findings.map(finding => finding.unmet)
    == plan.defenses.map(defense => model.unmet(plan, counted, defense.requires))

  best = splits.find_where(split => splits.all(other => other.contested <= split.contested))
    else panic("a plan has a defense")
  expect verdict.split == splits[best]
  expect verdict.defense == if splits[best].contested > 0 { plan.defenses[best] } else { none }
}

test "the verdict matches a plain model" (seed: u64) {
  for_plans(seed, plan => expect_as_modeled(plan))
}

test "the verdict matches the model when another payment has goods too" (seed: u64) {
  var rng = random.new(seed)
  for _ in 0..20 { expect_as_modeled(Plan.draw_installments(edit rng)) }
}

test "another purchase's documents change nothing, unless they show a typo or a reused number" (
  seed: u64,
) {
  for_plans(seed, plan => {
    all = plan.documents()
    may_be_typo = plan.sheets.any(one => one.paper.kind == :refund and one.tie == :second_order)
    may_be_uncertain = plan.sheets.any(
      one => one.paper.kind is :parcel | :refund and one.tie is :transaction | :both | :second_order
    )

    // An uncertain document may go by order 8, which the other purchase shares.
    goes_by_their_order = not plan.gives_order
      and plan.sheets.any(one => one.tie == :second_order and model.is_uncertain(plan, one))

    others = plan.sheets.filter(one => match one.tie {
      :other_purchase if goes_by_their_order => one.paper == :declined
      :other_purchase => not (may_be_typo and one.paper.is_approval())
      :other_card => not (may_be_uncertain and one.paper.is_approval())
      else => false
    })

    ours = all.filter(one => not others.any(other => other.id == one.id))
    expect Verdict { ..plan.judge(all), set_aside: [] }
      == Verdict { ..plan.judge(ours), set_aside: [] }
  })
}

// Wherever it's filed, `extra` adds its own line to those set aside, and changes nothing else.
fn Plan.expect_only_set_aside(self, extra: Document, why: Mismatch) {
  plain = @judge(@documents())
  var documents = @documents()
  documents.insert(Sim.below(documents.size + 1), extra)
  verdict = @judge(documents)
  expect verdict.set_aside.has(SetAside { id: extra.id, objection: :mismatch(why) })
  others = verdict.set_aside.filter(aside => aside.id != extra.id)
  expect Verdict { ..verdict, set_aside: others } == plain
}

test "a declined try under another transaction is only set aside" (
  seed: u64,
  amount: Amount,
  reading: Reading,
  card: LastFour?,
  currency: Currency?,
) {
  for_plans(seed, plan => {
    order: Name? = if Sim.below(4) == 0 { "8" } else { "7" }
    declined = Document {
      id: "try",
      date: samples.march(10 - Sim.below(3)),
      purchase: Reference { merchant: "shop", transaction: "T0", order, card, currency },
      details: :terminal(TerminalRecord { amount, approved: false, reading }),
    }

    plan.expect_only_set_aside(declined, :other_transaction)
  })
}

// The copy may show anything, such as a signature or an address that the original lacks.
test "a reprint is only set aside" (seed: u64, receipt: Receipt) {
  for_plans(seed, plan => {
    var reprint =
      samples.document("copy", :receipt(Receipt { ..receipt, total: 10_000 }), order: "7")

    // Up to the filing, an order record makes it a receipt like any other.
    first_day = if model.ledger(plan) is none { 11 } else { 21 }
    reprint.date = samples.march(first_day + Sim.below(32 - first_day))
    if Sim.below(2) == 0 { reprint.purchase.card = "4242" }
    if Sim.below(2) == 0 { reprint.purchase.currency = "EUR" }
    plan.expect_only_set_aside(reprint, :wrong_date)
  })
}

// Whatever it shows, it mustn't back anything, put the order in doubt or give a parcel's address.
test "the receipt for another card's sale is only set aside" (seed: u64, receipt: Receipt) {
  for_plans(seed, drawn => {
    plan = Plan { ..drawn, twins: drawn.twins + [Twin.same_day] }
    theirs = samples.document("theirs", :receipt(receipt), order: Twin.same_day.order)
    plan.expect_only_set_aside(
      theirs,
      if plan.gives_order { :other_order } else { :transaction_shared },
    )
  })
}

// The number is one that no plan has.
fn renumbered(take details: Details) -> Document {
  samples.document("back", details, "R1", "7", samples.march(10 + Sim.below(22)), "4242")
}

test "a refund with a number of its own sets nothing else aside, and counts once if completed" (
  seed: u64,
  refund: Refund,
) {
  for_plans(seed, plan => {
    whole = Plan { ..plan, disputed: 10_000, deducted: 0 }
    plain = whole.judge(whole.documents())
    verdict = whole.judge(whole.documents() + [renumbered(:refund(refund))])
    expect verdict.set_aside.filter(aside => aside.id != "back") == plain.set_aside

    is_taken = verdict.set_aside == plain.set_aside
    expect refund.status == :completed or not is_taken
    added = if is_taken { refund.amount } else { 0 }
    expect verdict.split.refunded == min(plain.split.refunded + added, 10_000)
  })
}

test "a refund under its own number gets the verdict of a usable one that names only the order" (
  seed: u64,
) {
  for_plans(seed, plan => {
    back = renumbered(samples.refund(2500))
    by_order = Document { ..back, purchase: Reference { merchant: "shop", order: "7" } }
    others = plan.documents()
    at = Sim.below(others.size + 1)
    var expected = plan.judge(others[..at] + [by_order] + others[at..])
    if expected.set_aside.any(aside => aside.id == "back") { return }
    for edit exhibit in expected.evidence {
      if exhibit.document == by_order { exhibit.document = back }
    }

    expect plan.judge(others[..at] + [back] + others[at..]) == expected
  })
}

// A sale on another card, with the papers that it left. They name no card, and may name its order.
fn other_cards_sale(number: Name, order: Name, day: Int, papers: [Details]) -> List<Document> {
  var sale = List<Document>()
  for at, details in [samples.terminal()][..] + papers {
    var paper = samples.document("theirs {at}", samples.receipt(), number, order)
    paper.date = samples.march(day)
    if details is :order(record) {
      paper.details = :order(OrderRecord { ..record, payments: [samples.listed(number, day, 500)] })
    } else {
      paper.details = details
      if Sim.below(2) == 0 { paper.purchase.order = none }
    }

    sale.push(paper)
  }

  sale[0].purchase.card = "1111"
  sale
}

fn is_mismatched(verdict: Verdict, id: Name) -> Bool {
  verdict.set_aside.any(aside => aside.id == id and aside.objection is :mismatch(_))
}

test "a sale on another card never stands in the way of a refund under its own number" (
  seed: u64,
  papers: List<Details>,
) {
  for_plans(seed, plan => {
    back = renumbered(samples.refund(2500))
    number: Name = if Sim.below(2) == 0 { "R1" } else { "R2" }
    order: Name = if Sim.below(2) == 0 { "12" } else { "7" }
    sale = other_cards_sale(number, order, back.date.day - 9 * Sim.below(2), papers)
    plain = plan.judge(plan.documents() + [back])
    verdict = plan.judge(plan.documents() + [back] + sale)
    expect is_mismatched(verdict, "back") == is_mismatched(plain, "back")

    // With this order, that sale does cast doubt on the documents that name nothing else.
    if order != "7" {
      expect Verdict { ..verdict, set_aside: [] } == Verdict { ..plain, set_aside: [] }
    }
  })
}

test "another listed payment's refund gets the same verdict without its order" (
  seed: u64,
  refund: Refund,
  card: LastFour?,
) {
  for_plans(seed, plan => {
    ledger = model.ledger(plan) else return
    if ledger.other is none { return }
    named = Document {
      id: "back",
      date: samples.march(ledger.other_day + Sim.below(20)),
      purchase: Reference { merchant: "shop", transaction: "T5", order: "7", card },
      details: if Sim.below(2) == 0 { :refund(refund) } else { samples.refund(2500) },
    }

    var bare = copy named
    bare.purchase.order = none
    others = plan.documents()
    at = Sim.below(others.size + 1)
    var expected = plan.judge(others[..at] + [named] + others[at..])
    for edit exhibit in expected.evidence {
      if exhibit.document == named { exhibit.document = bare }
    }

    expect plan.judge(others[..at] + [bare] + others[at..]) == expected
  })
}

test "the documents' order doesn't change the amounts or who is liable" (seed: u64) {
  for_plans(seed, plan => {
    forward = plan.judge(plan.documents())
    backward = plan.judge(plan.documents().reversed())
    expect forward.split == backward.split and forward.liability == backward.liability
  })
}

// The record as a document. If it `fits`, its first payment becomes the disputed one.
fn record_of(payment: Payment, take id: Name, record: OrderRecord, fits: Bool) -> Document {
  var payments = List<ListedPayment>()
  for at, listed in record.payments {
    transaction: Name = if fits and at == 0 {
      payment.transaction
    } else {
      "{payment.transaction}-{at}"
    }

    payments.push(ListedPayment { transaction, date: payment.date, amount: listed.amount })
  }

  order: Name = if fits { payment.order else "7" } else { "not {payment.order else "7"}" }
  Document {
    id,
    date: payment.date,
    purchase: Reference { merchant: payment.merchant, order },
    details: :order(OrderRecord { total: record.total, payments }),
  }
}

// Here the amounts and quantities are any that the types allow, and every document is this sale's.
test "odd amounts never lead the shop to pay back more than it was paid" (
  dispute: Dispute,
  defense: Defense,
  given: List<Details>,
) {
  payment = dispute.payment
  purchase = Reference { merchant: payment.merchant, transaction: payment.transaction }
  var documents = List<Document>(), paid_back: i128 = 0
  for at, details in given {
    documents.push(
      if details is :order(record) {
        record_of(payment, "{at}", record, fits: not documents.any(one => one.details is :order(_)))
      } else {
        Document { id: "{at}", date: payment.date, purchase, details }
      }
    )

    if details is :refund(refund) and refund.status == :completed { paid_back += refund.amount }
  }

  rules = Rules { reasons: [Reason { code: dispute.reason, title: "Reason", defenses: [defense] }] }
  verdict = disputes.judge(rules, Case { dispute, documents })
  expect verdict.split.conceded == 0 or paid_back + verdict.split.conceded <= payment.amount
  expect verdict.split.contested == verdict.findings[0].contested
}
