import ./records { Credit, Details, Line, Name, Packed, Receipt, TerminalRecord, Verification }
import ./samples { document, parcel, receipt, refund, terminal }

fn met_by(details: Details) -> List<Requirement> {
  Requirement.all.filter(
    requirement => shows(samples.dispute(), document("a", details), requirement)
  )
}

fn chip_with(verification: Verification) -> Details {
  var reading = samples.reading(:chip)
  reading.verification = verification
  :terminal(TerminalRecord { amount: 1, approved: true, reading })
}

fn itemized(total: Amount = 10_000) -> Details {
  lines: List<Line> = [
    Line { item: "teapot", quantity: 1, amount: 6000 },
    Line { item: "mug", quantity: 1, amount: 4000 },
  ]

  :receipt(Receipt { total, lines })
}

fn parcel_of(item: Name, signed: Bool = false) -> Details {
  parcel(:items([Packed { item, quantity: 1 }]), signed)
}

test met_by {
  terminal(:keyed)                                 => [:approved]
  chip_with(:signature)                            => [:approved, :issuer_liable]
  chip_with(:pin)                                  => [:approved, :issuer_liable, :cardholder_verified]
  chip_with(:device)                               => [:approved, :issuer_liable, :cardholder_verified]
  receipt()                                        => [:receipt]
  itemized()                                       => [:receipt, :itemized_receipt]
  :receipt(Receipt { total: 1, signed: true })     => [:receipt, :signed_receipt]
  :receipt(Receipt { total: 1, final_sale: true }) => [:receipt, :final_sale]
  :receipt(Receipt { total: 1, handed_over: true }) => [:receipt, :handed_over]
  parcel()                                         => [:delivered]
  parcel(signed: true)                             => [:delivered, :signed_delivery]
  refund(1)                                        => []
}

fn is_separate(order: Name?, already_paid_order: Name?) -> Bool {
  dispute = Dispute { ..samples.dispute(), already_paid_order }
  shows(dispute, document("a", receipt(), order: order), :separate_order)
}

test is_separate {
  "7", "6"  => true
  "7", "7"  => false
  "7", none => false
  none, "6" => false
}

fn contested(requires: [Requirement], given: [Details]) -> Int {
  assess(samples.dispute(), given.map(details => document("a", details)), requires).contested
}

test "a defense goes as far as its weakest requirement" {
  expect contested([:approved, :receipt], [terminal(), receipt(12_000)]) == 10_000
  expect contested([:approved, :receipt], [terminal(), receipt(8000)]) == 8000
  expect contested([:approved, :receipt], [terminal(amount: 7000), receipt(8000)]) == 7000
  expect contested([:approved, :receipt], [terminal()]) == 0
  expect contested([], [terminal()]) == 0
}

test "two copies of a receipt don't add up" {
  expect contested([:receipt], [receipt(4000), receipt(4000)]) == 4000
}

test "a delivery backs what its goods were worth" {
  expect contested([:delivered], [parcel()]) == 10_000
  expect contested([:delivered], [itemized(), parcel_of("teapot")]) == 6000
  expect contested([:delivered], [itemized(), parcel_of("teapot"), parcel_of("mug")]) == 10_000
  expect contested([:signed_delivery], [itemized(), parcel_of("teapot"), parcel_of("mug", true)])
    == 4000
  expect contested([:delivered], [receipt(), parcel_of("teapot")]) == 0
  expect contested([:delivered], [itemized()]) == 0
}

test "a card that paid for part of an order bears all that's missing from it" {
  expect contested([:delivered], [itemized(20_000), parcel_of("teapot")]) == 2000
}

test "goods that were delivered and then refunded aren't contested" {
  returned = refund(6000, [Credit { item: "teapot", amount: 6000 }])
  expect contested([:delivered], [itemized(), parcel_of("teapot"), returned]) == 0
}
