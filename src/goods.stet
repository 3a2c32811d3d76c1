// Prices the goods on a receipt that neither arrived nor were refunded.
import ./records { Credit, Packed, Receipt }

// For each item, how many arrived and how much was refunded.
pub type Tally { arrived: Map<Text, Int>, credited: Map<Text, i128> }

pub fn Tally.new() -> Tally { Tally { arrived: Map(), credited: Map() } }

pub fn Tally.add_parcel(edit self, contents: [Packed]) {
  for packed in contents { @arrived.get_or_insert(packed.item, 0) += packed.quantity }
}

pub fn Tally.add_refund(edit self, credits: [Credit]) {
  for credit in credits { @credited.get_or_insert(credit.item, 0) += credit.amount }
}

pub fn is_itemized(receipt: Receipt) -> Bool { receipt.lines.any(line => line.amount > 0) }

// All of a receipt's lines for one item.
type ItemTotal { quantity: Int = 0, amount: Int = 0 }

// What the cardholder is still owed for missing goods. Each bears its share of the receipt's total,
// so tax, shipping and discounts are spread by price. Fractions go to the cardholder.
pub fn Tally.shortfall(self, receipt: Receipt) -> i128 {
  require is_itemized(receipt)

  var order = Map<Text, ItemTotal>()
  for line in receipt.lines {
    edit ordered = order.get_or_insert(line.item, ItemTotal {})
    ordered.quantity += line.quantity
    ordered.amount += line.amount
  }

  list_total = receipt.lines.sum(line => Int(line.amount))
  var shortfall: i128 = 0
  for item, ordered in order {
    missing = max(ordered.quantity - (@arrived.get(item) else 0), 0)
    list_price = share(ordered.amount, missing, ordered.quantity)
    price = share(receipt.total, list_price, list_total)
    shortfall += max(i128(price) - (@credited.get(item) else 0), 0)
  }

  shortfall
}

fn share(amount: Int, part: Int, whole: Int) -> Int {
  amount.mul_div(part, whole, :up) else panic("a part is no more than the whole, which is above 0")
}
