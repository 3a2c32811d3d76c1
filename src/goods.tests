import ./records { Amount, Packed, Quantity, max_amount }

// A teapot for 60.00 and four mugs for 40.00, on two lines.
fn lines() -> List<Line> {
  [
    Line { item: "mug", quantity: 1, amount: 1000 },
    Line { item: "teapot", quantity: 1, amount: 6000 },
    Line { item: "mug", quantity: 3, amount: 3000 },
  ]
}

fn owed(total: Amount, arrived: [Str], mugs_refunded: Amount) -> Int {
  var tally = Tally.new()
  for item in arrived { tally.arrived.add_parcel([Packed { item, quantity: 1 }]) }
  tally.add_refund([Credit { item: "mug", amount: mugs_refunded }])
  Int(tally.shortfall(Receipt { total, lines: lines() }))
}

test owed {
  10_000, ["teapot", "mug", "mug", "mug", "mug"], 0 => 0
  10_000, ["teapot", "mug"], 0                      => 3000
  10_000, [], 0                                     => 10_000
  // Extra or unordered goods don't make up for missing ones.
  10_000, ["teapot", "teapot", "jug"], 0            => 4000
  // Tax and discounts are spread by price, and fractions are rounded up.
  11_000, ["teapot", "mug"], 0                      => 3300
  5000, ["teapot", "mug"], 0                        => 1500
  10_001, ["teapot", "mug"], 0                      => 3001
  // A refund makes up for its own item, as far as its amount goes.
  10_000, ["teapot", "mug"], 3000                   => 0
  10_000, ["teapot", "mug"], 1                      => 2999
  10_000, ["mug", "mug", "mug", "mug"], 4000        => 6000
}

test "the largest amounts and quantities are priced exactly" {
  quantity = Quantity(u32.max_value())
  var tally = Tally.new()
  tally.arrived.add_parcel([Packed { item: "pin", quantity: quantity / 3 }])
  receipt = Receipt {
    total: max_amount,
    lines: [Line { item: "pin", quantity, amount: max_amount }],
  }

  expect tally.shortfall(receipt) == 666_666_666_666
}

test "nothing that's missing goes unpriced" (receipt: Receipt) {
  if is_itemized(receipt) { expect Tally.new().shortfall(receipt) >= receipt.total }
}
