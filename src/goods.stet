// Prices the goods on a receipt that neither arrived nor were refunded.
import ./counts { Counts, quantity_of }
import ./records { Credit, Line, Receipt }

// For each item, how many arrived and how much was refunded.
pub type Tally { pub arrived: Counts, credited: Map<Text, i128> }

pub spec fn Tally.credited_for(self, item: Text) -> Int { @credited.get(item) else 0 }

pub spec fn credit_for(credits: [Credit], item: Text) -> Int {
  credits.sum(credit => if credit.item == item { credit.amount } else { 0 })
}

pub fn Tally.new(take arrived: Counts = Counts()) -> Tally {
  claim every item: Text {
    result.arrived.count(item) == arrived.count(item) and result.credited_for(item) == 0
  }

  Tally { arrived, credited: Map() }
}

pub fn Tally.add_refund(edit self, credits: [Credit]) {
  claim every item: Text {
    @credited_for(item) == (old self).credited_for(item) + credit_for(credits, item)
      and @arrived.count(item) == (old self).arrived.count(item)
  }

  for credit in credits { @credited.get_or_insert(credit.item, 0) += credit.amount }
}

pub fn is_itemized(receipt: Receipt) -> Bool { receipt.lines.any(line => line.amount > 0) }

// The items on these lines, once each.
pub spec fn items(lines: [Line]) -> [Text] {
  last = lines.last() else return []
  before = items(lines[..lines.size - 1])
  if before.has(last.item) { before } else { before + [last.item] }
}

spec fn price_of(lines: [Line], item: Text) -> Int {
  claim result >= 0

  lines.sum(line => if line.item == item { line.amount } else { 0 })
}

spec fn rounded_up(numerator: Int, denominator: Int) -> Int {
  if denominator > 0 { (numerator + denominator - 1).floor_div(denominator) } else { 0 }
}

// What's owed for one item: the missing part's share of the total, less the item's refunds.
pub spec fn owed_for(receipt: Receipt, item: Text, arrived: Int, credited: Int) -> Int {
  ordered = quantity_of(receipt.lines, item)
  list_price = rounded_up(price_of(receipt.lines, item) * max(ordered - arrived, 0), ordered)
  price = rounded_up(receipt.total * list_price, receipt.lines.sum(line => line.amount))
  max(price - credited, 0)
}

pub spec fn Tally.owed(self, receipt: Receipt, names: [Text]) -> Int {
  claim result >= 0

  names.sum(item => owed_for(receipt, item, @arrived.count(item), @credited_for(item)))
}

// All of a receipt's lines for one item.
type ItemTotal { quantity: Int = 0, amount: Int = 0 }

// What the cardholder is still owed for missing goods. Each bears its share of the receipt's total,
// so tax, shipping and discounts are spread by price. Fractions go to the cardholder.
pub fn Tally.shortfall(self, receipt: Receipt) -> i128 {
  require is_itemized(receipt)
  claim result == @owed(receipt, items(receipt.lines))

  var order = Map<Text, ItemTotal>()
  for at, line in receipt.lines {
    invariant order.keys() == items(receipt.lines[..at])
    invariant every _, total in order { total.quantity > 0 and total.amount >= 0 }
    invariant every item: Text {
      (order.get(item)?.quantity else 0) == quantity_of(receipt.lines[..at], item)
        and (order.get(item)?.amount else 0) == price_of(receipt.lines[..at], item)
    }

    edit ordered = order.get_or_insert(line.item, ItemTotal {})
    ordered.quantity += line.quantity
    ordered.amount += line.amount
  }

  list_total = receipt.lines.sum(line => Int(line.amount))
  var shortfall: i128 = 0
  for item, ordered in order {
    invariant shortfall + @owed(receipt, _rest.keys()) == @owed(receipt, order.keys())

    missing = max(ordered.quantity - @arrived.count(item), 0)
    list_price = prorate(ordered.amount, missing, ordered.quantity)
    price = prorate(receipt.total, list_price, list_total)
    prove ordered.quantity == quantity_of(receipt.lines, item)
    prove ordered.amount == price_of(receipt.lines, item)
    prove list_total == receipt.lines.sum(line => line.amount) and list_total > 0
    prove max(price - @credited_for(item), 0)
      == owed_for(receipt, item, @arrived.count(item), @credited_for(item))
    shortfall += max(i128(price) - (@credited.get(item) else 0), 0)
  }

  shortfall
}

// The part's share of the amount, rounded up.
fn prorate(amount: Int, part: Int, whole: Int) -> Int {
  claim if amount >= 0 and part >= 0 and whole > 0 {
    result == rounded_up(amount * part, whole) and result >= 0
  }

  amount.mul_div(part, whole, :up) else panic("a part is no more than the whole, which is above 0")
}

pub proof fn more_leaves_less_owed(
  receipt: Receipt,
  item: Text,
  arrived: Int,
  credited: Int,
  more_arrived: Int,
  more_credited: Int,
) {
  require arrived <= more_arrived, credited <= more_credited
  claim owed_for(receipt, item, more_arrived, more_credited)
    <= owed_for(receipt, item, arrived, credited)

  ordered = quantity_of(receipt.lines, item)
  price = price_of(receipt.lines, item)
  prorated_grows(
    receipt.total,
    rounded_up(price * max(ordered - more_arrived, 0), ordered),
    rounded_up(price * max(ordered - arrived, 0), ordered),
    receipt.lines.sum(line => line.amount),
  )
}

proof fn prorated_grows(amount: Int, part: Int, larger_part: Int, whole: Int) {
  require amount >= 0, part <= larger_part
  claim rounded_up(amount * part, whole) <= rounded_up(amount * larger_part, whole)
}
