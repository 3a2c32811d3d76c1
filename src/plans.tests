// Draws cases about the sample payment from a small stock of papers, so that they often overlap.
import random
import ./disputes { Verdict }
import ./reasons { Defense, Reason, Requirement, Rules }
import ./records {
  Amount, Case, Credit, Delivery, Details, Dispute, Document, LastFour, ListedPayment, Name,
  Reading, Receipt, Refund, TerminalRecord,
}
import ./samples { dispute, document, march, packed, teapot_and_mugs }

pub type Kind = terminal | receipt | parcel | refund

// The order is a teapot for 60.00 and four mugs at 10.00. The dispute is filed on the 20th.
pub table Paper  | kind: Kind | day: Int | details: Details {
  chip           | :terminal  | 10       | samples.terminal(:chip)
  chip_for_70    | :terminal  | 10       | samples.terminal(:chip, 7000)
  chip_and_pin   | :terminal  | 10       | with_pin()
  fallback       | :terminal  | 10       | samples.terminal(:fallback)
  swiped         | :terminal  | 10       | samples.terminal(:swipe)
  keyed          | :terminal  | 10       | samples.terminal(:keyed)
  declined       | :terminal  | 10       | samples.terminal(:chip, approved: false)
  bill           | :receipt   | 10       | :receipt(Receipt { total: 10_000, lines: teapot_and_mugs() })
  bill_for_90    | :receipt   | 10       | :receipt(Receipt { total: 9000, lines: teapot_and_mugs() })
  signed_for_80  | :receipt   | 10       | :receipt(Receipt { total: 8000, signed: true })
  final_for_50   | :receipt   | 10       | :receipt(Receipt { total: 5000, final_sale: true })
  handed_for_120 | :receipt   | 10       | :receipt(Receipt { total: 12_000, handed_over: true })
  everything     | :parcel    | 10       | samples.parcel()
  teapot         | :parcel    | 13       | samples.parcel(packed("teapot"), signed: true)
  three_mugs     | :parcel    | 20       | samples.parcel(packed("mug", 3))
  late           | :parcel    | 21       | samples.parcel(signed: true)
  lost           | :parcel    | 13       | :delivery(Delivery { status: :lost, contents: :whole_order })
  refund_25      | :refund    | 10       | samples.refund(2500)
  refund_one_mug | :refund    | 25       | samples.refund(1000, [Credit { item: "mug", amount: 1000 }])
  pending_refund | :refund    | 13       | :refund(Refund { amount: 10_000, status: :pending })
}

pub fn Paper.is_approval(self) -> Bool { @kind == :terminal and self != :declined }

fn with_pin() -> Details {
  reading = Reading { ..samples.reading(:chip), verification: :pin }
  :terminal(TerminalRecord { amount: 10_000, approved: true, reading })
}

// What a sheet says of its purchase. The payment is T1, and usually for order 7.
pub table Tie    | transaction_id: Name? | order_id: Name? | card: LastFour? {
  transaction    | "T1"                  | none            | none
  both           | "T1"                  | "7"             | none
  order          | none                  | "7"             | none
  second_order   | "T1"                  | "8"             | none
  other_purchase | "T2"                  | "8"             | none
  other_card     | "T1"                  | none            | "1111"
  own_card       | "T1"                  | none            | "4242"
  // Only refunds have these. T5 may be another payment of the order.
  own_number     | "T9"                  | "7"             | "4242"
  listed_number  | "T5"                  | "7"             | "4242"
  // Only an order record can account for these, which are from the 5th.
  invoiced       | none                  | "7"             | none
  other_payment  | "T5"                  | "7"             | "1111"
}

// Where a receipt says to ship to, or where a parcel went. Other papers have no address.
pub table Address | written: Name? | door: Int? {
  blank           | none           | none
  elm             | "1 Elm St."    | 1
  elm_in_capitals | "1, ELM ST"    | 1
  oak             | "2 Oak St."    | 2
  ash             | "3 Ash St."    | 3
}

pub data Sheet { id: Name, paper: Paper, tie: Tie, address: Address }

pub fn Sheet.is_early(self) -> Bool { @tie is :invoiced | :other_payment }

pub fn Sheet.day(self) -> Int {
  if @is_early() { 5 } else { @paper.day }
}

// Records that contradict the payment, yet have its order number. The payment is T1, on the 10th.
pub table Stray  | paper: Paper   | transaction: Name | day: Int | casts_doubt: Bool {
  first_try      | :declined      | "T0"              | 10       | false
  earlier_try    | :declined      | "T0"              | 9        | false
  later_try      | :declined      | "T3"              | 11       | true
  retried        | :declined      | "T4"              | 9        | true
  second_payment | :chip          | "T3"              | 10       | true
  reprint        | :bill          | "T1"              | 22       | false
  later_receipt  | :signed_for_80 | "T1"              | 22       | true
  other_refund   | :refund_25     | "T3"              | 13       | true
  earlier_parcel | :everything    | "T1"              | 9        | true
}

// Other terminal records that have the payment's transaction number.
pub table Twin   | paper: Paper | day: Int | card: LastFour? | order: Name? | shares_number: Bool {
  other_customer | :chip_for_70 | 13       | "1111"          | none         | true
  same_price     | :keyed       | 11       | "1111"          | none         | true
  same_card      | :chip_for_70 | 14       | "4242"          | none         | true
  no_card        | :chip_for_70 | 21       | none            | none         | true
  day_before     | :chip_for_70 | 9        | none            | none         | true
  same_day       | :chip        | 10       | "1111"          | "400"        | true
  late_batch     | :keyed       | 11       | "4242"          | none         | false
  turned_down    | :declined    | 11       | "1111"          | none         | false
  // This one shares it too, if the payment is known to be for another order.
  next_order     | :chip        | 11       | none            | "9"          | false
}

// The record of order 7, which was opened on the 3rd. Its other payment, if it has one, is T5.
pub table Ledger | total: Amount | other: Amount? | other_day: Int {
  paid_at_once   | 10_000        | none           | 10
  overpaid       | 7000          | none           | 10
  with_deposit   | 12_000        | 2000           | 5
  half_paid      | 30_000        | 5000           | 5
  with_balance   | 13_000        | 4000           | 12
  paid_twice     | 10_000        | 10_000         | 10
}

pub data Plan {
  disputed: Amount,
  deducted: Amount = 0,
  gives_order: Bool,  // whether the dispute says that the payment was for order 7
  already_paid: Name?,
  defenses: List<Defense> = [],
  sheets: List<Sheet> = [],
  strays: List<Stray> = [],
  twins: List<Twin> = [],
  ledger: Ledger? = none,
}

fn pick<T: Copy>(edit rng: random.Rng, choices: [T]) -> T { choices[rng.below(choices.size)] }

pub fn Plan.draw(edit rng: random.Rng) -> Plan {
  paid_orders: List<Name?> = [none, "6", "6", "7"]
  var plan = Plan {
    disputed: pick(edit rng, [10_000, 10_000, 7500, 3000]),
    gives_order: rng.below(4) == 0,
    already_paid: pick(edit rng, paid_orders),
  }

  if plan.disputed < 10_000 and rng.below(2) == 0 { plan.deducted = 2500 }

  // Deliveries have the most rules, so they're asked for most often.
  needs = Requirement.all[..] + [Requirement.delivered, :delivered, :delivered, :signed_delivery]
  for at in 0..=rng.below(3) {
    requires = List.filled_by(1 + rng.below(3), _ => pick(edit rng, needs))
    plan.defenses.push(Defense { name: "defense {at}", requires })
  }

  // Most terminal records repeat one paper, or they'd nearly always conflict.
  usual = pick(edit rng, Paper.all.filter(paper => paper.kind == :terminal))
  var ties = Tie.all[..] + [Tie.transaction, :both, :order]
  ties.retain(tie => tie is not :own_number | :listed_number)

  // A second order sets aside most of a case, so few have one.
  if rng.below(4) > 0 { ties.retain(tie => tie != :second_order) }

  // So do early papers, if no order record explains them.
  if rng.below(2) == 0 { plan.ledger = pick(edit rng, Ledger.all) }
  if plan.ledger is none and rng.below(8) > 0 {
    ties.retain(tie => tie is not :invoiced | :other_payment)
  }

  addresses = Address.all[..=rng.below(Address.all.size)]
  for at in 0..rng.below(20) {
    var paper = pick(edit rng, Paper.all)
    if paper.kind == :terminal and rng.below(3) > 0 { paper = usual }
    address = if paper.kind is :receipt | :parcel { pick(edit rng, addresses) } else { :blank }
    plan.sheets.push(Sheet { id: "{at}", paper, tie: pick(edit rng, ties), address })
  }

  while rng.below(3) == 0 {
    plan.sheets.insert(rng.below(plan.sheets.size + 1), Sheet {
      id: "{plan.sheets.size}",
      paper: pick(edit rng, Paper.all.filter(paper => paper.kind == :refund)),
      tie: pick(edit rng, [Tie.own_number, :own_number, :listed_number]),
      address: :blank,
    })
  }

  while rng.below(3) == 0 { plan.strays.push(pick(edit rng, Stray.all)) }
  while rng.below(3) == 0 { plan.twins.push(pick(edit rng, Twin.all)) }
  plan
}

// Draws only receipts and parcels of this purchase, and a defense that needs both.
pub fn Plan.draw_shipments(edit rng: random.Rng) -> Plan {
  on_paper = [Requirement.receipt, :itemized_receipt, :signed_receipt]
  defense = Defense { name: "defense", requires: [pick(edit rng, on_paper), :delivered] }
  var plan = Plan { disputed: 10_000, gives_order: false, already_paid: none, defenses: [defense] }
  papers = [Paper.bill, :signed_for_80, :final_for_50, :everything, :teapot, :three_mugs]
  for at in 0..4 + rng.below(8) {
    plan.sheets.push(Sheet {
      id: "{at}",
      paper: pick(edit rng, papers),
      tie: pick(edit rng, [Tie.transaction, :transaction, :both, :order, :order]),
      address: pick(edit rng, Address.all),
    })
  }

  if rng.below(3) == 0 { plan.twins.push(:other_customer) }
  if rng.below(3) == 0 { plan.ledger = pick(edit rng, Ledger.all) }
  plan
}

// The same for an order with another payment, which has receipts and parcels too.
pub fn Plan.draw_installments(edit rng: random.Rng) -> Plan {
  var plan = Plan.draw_shipments(edit rng)
  plan.ledger = pick(edit rng, Ledger.all.filter(ledger => ledger.other is not none))
  plan.defenses[0].requires[1] = pick(edit rng, [Requirement.delivered, :signed_delivery])
  for _ in 0..6 {
    paper =
      pick(edit rng, [Paper.bill, :bill_for_90, :teapot, :teapot, :three_mugs, :refund_one_mug])
    plan.sheets.push(Sheet {
      id: "{plan.sheets.size}",
      paper,
      tie: pick(edit rng, [Tie.both, :order, :other_payment, :other_payment]),
      address: if paper.kind == :refund { :blank } else { pick(edit rng, [Address.elm, :oak]) },
    })
  }

  plan
}

fn Sheet.document(self) -> Document {
  var details = @paper.details
  if edit details is :receipt(receipt) { receipt.ship_to = @address.written }
  if edit details is :delivery(parcel) { parcel.address = @address.written }
  document(@id, details, @tie.transaction_id, @tie.order_id, march(@day()), @tie.card)
}

pub fn Plan.documents(self) -> List<Document> {
  var documents = @sheets.map(sheet => sheet.document())
  for at, stray in @strays {
    day = march(stray.day)
    documents.push(document("stray {at}", stray.paper.details, stray.transaction, "7", day))

    // That try's transaction then went through, on a record with no order.
    if stray == :retried {
      documents.push(document("retry {at}", samples.terminal(), stray.transaction, none, day))
    }
  }

  for at, twin in @twins {
    day = march(twin.day)
    documents.push(document("twin {at}", twin.paper.details, "T1", twin.order, day, twin.card))
  }

  if @ledger is some(ledger) {
    var others = List<ListedPayment>()
    if ledger.other is some(amount) { others.push(samples.listed("T5", ledger.other_day, amount)) }
    documents.push(samples.order_record(ledger.total, others))
  }

  documents
}

pub fn Plan.dispute(self) -> Dispute {
  var dispute = Dispute { ..samples.dispute(@disputed), deducted_refunds: @deducted }
  dispute.already_paid_order = @already_paid
  if @gives_order { dispute.payment.order = "7" }
  dispute
}

pub fn Plan.judge(self, documents: [Document]) -> Verdict {
  rules = Rules { reasons: [Reason { code: "reason", title: "Reason", defenses: @defenses }] }
  disputes.judge(rules, Case { dispute: @dispute(), documents: copy documents })
}
