import ./records { Credit, Details, Line, Receipt, TerminalRecord, Verification }
import ./samples { document, listed, order_record, packed, parcel, receipt, refund, terminal }

fn met_by(details: Details) -> List<Requirement> {
  Requirement.all.filter(
    requirement => shows(samples.dispute(), document("a", details), requirement)
  )
}

fn chip_with(verification: Verification) -> Details {
  var reading = samples.reading(:chip)
  reading.verification = verification
  :terminal(TerminalRecord { amount: 1, approved: true, reading })
}

fn itemized(total: Amount = 10_000) -> Details {
  lines: List<Line> = [
    Line { item: "teapot", quantity: 1, amount: 6000 },
    Line { item: "mug", quantity: 1, amount: 4000 },
  ]

  :receipt(Receipt { total, lines })
}

test met_by {
  terminal(:keyed)                                 => [:approved]
  chip_with(:signature)                            => [:approved, :issuer_liable]
  chip_with(:pin)                                  => [:approved, :issuer_liable, :cardholder_verified]
  chip_with(:device)                               => [:approved, :issuer_liable, :cardholder_verified]
  receipt()                                        => [:receipt]
  itemized()                                       => [:receipt, :itemized_receipt]
  :receipt(Receipt { total: 1, signed: true })     => [:receipt, :signed_receipt]
  :receipt(Receipt { total: 1, final_sale: true }) => [:receipt, :final_sale]
  :receipt(Receipt { total: 1, handed_over: true }) => [:receipt, :handed_over]
  parcel()                                         => [:delivered]
  parcel(signed: true)                             => [:delivered, :signed_delivery]
  refund(1)                                        => []
}

fn is_separate(order: Name?, already_paid_order: Name?) -> Bool {
  dispute = Dispute { ..samples.dispute(), already_paid_order }
  shows(dispute, document("a", receipt(), order: order), :separate_order)
}

test is_separate {
  "7", "6"  => true
  "7", "7"  => false
  "7", none => false
  none, "6" => false
}

fn contested(requires: [Requirement], given: [Details]) -> Int {
  contested_with(requires, given.map(details => document("a", details)))
}

fn contested_with(requires: [Requirement], usable: [Document]) -> Int {
  assess(samples.dispute(), Sale.of(samples.payment(), usable), usable, requires).contested
}

test "a defense goes as far as its weakest requirement" {
  expect contested([:approved, :receipt], [terminal(), receipt(12_000)]) == 10_000
  expect contested([:approved, :receipt], [terminal(), receipt(8000)]) == 8000
  expect contested([:approved, :receipt], [terminal(amount: 7000), receipt(8000)]) == 7000
  expect contested([:approved, :receipt], [terminal()]) == 0
  expect contested([], [terminal()]) == 0
}

test "two copies of a receipt don't add up" {
  expect contested([:receipt], [receipt(4000), receipt(4000)]) == 4000
}

test "a delivery backs what its goods were worth" {
  expect contested([:delivered], [parcel()]) == 10_000
  expect contested([:delivered], [itemized(), parcel(packed("teapot"))]) == 6000
  expect contested([:delivered], [itemized(), parcel(packed("teapot")), parcel(packed("mug"))])
    == 10_000
  expect contested(
    [:signed_delivery],
    [itemized(), parcel(packed("teapot")), parcel(packed("mug"), signed: true)],
  ) == 4000
  expect contested([:delivered], [receipt(), parcel(packed("teapot"))]) == 0
  expect contested([:delivered], [itemized()]) == 0
}

test "a card that paid for part of an order bears all that's missing from it" {
  expect contested([:delivered], [itemized(20_000), parcel(packed("teapot"))]) == 2000
}

test "goods that were delivered and then refunded aren't contested" {
  returned = refund(6000, [Credit { item: "teapot", amount: 6000 }])
  expect contested([:delivered], [itemized(), parcel(packed("teapot")), returned]) == 0
}

// The payment of 100.00 follows a deposit of 50.00.
fn with_deposit(total: Amount = 15_000) -> Document { order_record(total, [listed("T0", 3, 5000)]) }

fn backed_by_receipt(transaction: Name?, total: Amount) -> Int {
  contested_with([:receipt], [with_deposit(), document("a", receipt(total), transaction, "7")])
}

test backed_by_receipt {
  none, 20_000 => 10_000
  none, 15_000 => 10_000
  none, 10_000 => 5000
  "T0", 5000   => 0
  none, 4000   => 0
  // Only a receipt with the transaction, and no more than the payment, is this payment's alone.
  "T1", 4000   => 4000
  "T1", 10_000 => 10_000
  "T1", 10_001 => 5001
}

test "goods back what's left after the other payments, unless their receipt is this payment's" {
  teapot = document("box", parcel(packed("teapot")))
  invoice = document("invoice", itemized(15_000), none, "7")
  expect contested_with([:delivered], [with_deposit(), invoice, teapot]) == 4000
  expect contested_with([:delivered], [with_deposit(), document("own", itemized()), teapot]) == 6000

  // The order isn't paid off, so its missing goods come out of what was paid.
  larger = document("invoice", itemized(20_000), none, "7")
  expect contested_with([:delivered], [with_deposit(20_000), larger, teapot]) == 2000
}

test "a parcel of the whole order is worth the record's total, and its goods are worth no more" {
  whole = document("box", parcel())
  expect contested_with([:delivered], [with_deposit(), whole]) == 10_000
  expect contested_with([:delivered], [with_deposit(7000), whole]) == 2000
  expect contested_with([:delivered], [order_record(7000), whole]) == 7000

  goods = [document("own", itemized()), document("part", parcel(packed("teapot")))]
  expect contested_with([:delivered], [with_deposit(7000), whole] + goods) == 2000
  expect contested_with([:delivered], [order_record(5000), whole] + goods) == 6000
}

test "the payment counts at the dispute's figure, and its terminal record is its own" {
  var record = with_deposit()
  if edit record.details is :order(order) { order.payments[1].amount = 1 }
  expect contested_with([:delivered], [record, document("box", parcel())]) == 10_000
  expect contested_with([:approved], [with_deposit(0), document("slip", terminal())]) == 10_000
}

test "the amount was due as far as the record's total leaves room for it" {
  expect contested_with([:amount_due], [with_deposit(each(15_000, 20_000))]) == 10_000
  expect contested_with([:amount_due], [with_deposit(10_000)]) == 5000
  expect contested_with([:amount_due], [with_deposit(5000)]) == 0
  expect contested_with([:amount_due], [order_record()]) == 0
}

// The order came to 120.00, and its deposit was refunded, at least in part.
fn after_other_refund(amount: Amount) -> (Int, Int) {
  usable = [with_deposit(12_000), document("back", refund(amount), "T0", "7")]
  split = assess(samples.dispute(), Sale.of(samples.payment(), usable), usable, [:amount_due])
  (split.refunded, split.contested)
}

test after_other_refund {
  0    => (0, 7000)
  1000 => (0, 8000)
  5000 => (0, 10_000)
}

test "the other payments never count as less than nothing" {
  back = document("back", refund(9000), "T0", "7")
  expect contested_with([:amount_due], [with_deposit(6000), back]) == 6000
}

test "another payment's refund for goods makes up only for those goods" {
  order = [
    with_deposit(),
    document("invoice", itemized(15_000), none, "7"),
    document("box", parcel(packed("teapot"))),
  ]
  for (item, backed) in [("mug", 7000), ("teapot", 4000)] {
    back = document("back", refund(3000, [Credit { item, amount: 3000 }]), "T0", "7")
    expect contested_with([:delivered], order + [back]) == backed
  }
}
