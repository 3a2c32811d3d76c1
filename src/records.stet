// What a shop hands in: the dispute, and the documents that might answer it.
import json { Json }
import time

// Money is counted in the currency's smallest unit. Card networks carry at most 12 digits.
pub const max_amount = 999_999_999_999
pub type Amount = Int where 0 <= it <= max_amount
pub type Quantity = u32 where it >= 1

// A blank order number would tie together every document that lacks one.
pub type Name = Text where not it.is_blank(), "can't be blank"

pub type LastFour = Text
  where it.size == 4 and it.bytes.all(byte => byte.is_digit()), "must be the last four digits"

pub type Currency = Text
  where it.size == 3 and it.bytes.all(byte => byte is 'A'..='Z'), "must be a code such as EUR"

// The documents may be of any purchases, in any order.
pub data Case { dispute: Dispute, documents: List<Document> }

pub data Dispute {
  id: Name,
  reason: Name,  // a code in the evidence rules
  filed: time.Date,
  amount: Amount,
  payment: Payment,
  deducted_refunds: Amount = 0,      // what the issuer already took off `amount` for refunds
  already_paid_order: Name? = none,  // the order that a "charged twice" payment is said to repeat
}
  where amount >= 1, "the amount must be above 0",
    amount + deducted_refunds <= payment.amount, "more is disputed than is left of the payment",
    filed >= payment.date, "it can't be filed before the payment"

pub data Payment {
  merchant: Name,
  transaction: Name,
  date: time.Date,
  card: LastFour,
  amount: Amount,
  currency: Currency,
  order: Name? = none,
}

// `id` is the document's own number, such as a refund's reference or a parcel's tracking number.
pub data Document { id: Name, date: time.Date, purchase: Reference, details: Details }
  where details is not :order(_) or purchase.order is not none,
    "an order record has to name its order",
    not (details is :order(record) and record.payments.any(listed => listed.date < date)),
    "a payment can't be from before its order was opened"

pub fn Document.is_order_record(self) -> Bool { @details is :order(_) }

// What a document says about the purchase that it concerns.
pub data Reference {
  merchant: Name,
  transaction: Name? = none,
  order: Name? = none,
  card: LastFour? = none,
  currency: Currency? = none,
}

pub type Details =
  | terminal(TerminalRecord)
  | receipt(Receipt)
  | refund(Refund)
  | delivery(Delivery)
  | order(OrderRecord)

pub data TerminalRecord { amount: Amount, approved: Bool, reading: Reading }

// `fallback` is a swipe that the terminal allowed because the chip couldn't be read.
pub type Method = chip | contactless | swipe | fallback | keyed
pub type Verification = pin | device | signature | unverified

pub data Reading {
  method: Method,
  card_has_chip: Bool,
  terminal_reads_chips: Bool,
  verification: Verification,
}
  where method != :chip or (card_has_chip and terminal_reads_chips),
    "a chip can't be read without a chip and a chip reader"

// The lines are the goods. Tax, shipping, tips and discounts are only in the total.
pub data Receipt {
  total: Amount,
  lines: List<Line> = [],
  signed: Bool = false,
  final_sale: Bool = false,
  handed_over: Bool = false,
  ship_to: Name? = none,
} where lines.sum(line => i128(line.amount)) <= max_amount, "the lines add up to over 12 digits"

// `amount` is the price of the whole line.
pub data Line { item: Name, quantity: Quantity, amount: Amount }

pub type RefundStatus = completed | pending | failed

// `items` says which goods the refund, or a part of it, was for.
pub data Refund { amount: Amount, status: RefundStatus, items: List<Credit> = [] }
  where items.sum(credit => i128(credit.amount)) <= amount, "the items add up to over the refund"

pub data Credit { item: Name, amount: Amount }

pub type DeliveryStatus = delivered | in_transit | returned | lost

// A parcel has one record, with its latest status.
pub data Delivery {
  status: DeliveryStatus,
  contents: Contents,
  address: Name? = none,
  signed: Bool = false,
}

pub type Contents = whole_order | items(List<Packed>)
pub data Packed { item: Name, quantity: Quantity }

// All the payments for one order. Its document is dated the day that the order was opened.
pub data OrderRecord { total: Amount, payments: List<ListedPayment> }
  where not payments.is_empty(), "an order record needs at least one payment",
    not repeats_transaction(payments), "a transaction is listed twice"

pub data ListedPayment { transaction: Name, date: time.Date, amount: Amount }

fn repeats_transaction(payments: [ListedPayment]) -> Bool {
  Set.of(payments.map(listed => listed.transaction)).size < payments.size
}

pub Case is Json
pub Details is Json { tag = :member("kind") }

// Unknown fields are refused, since a misspelled `card` would otherwise go unchecked.
pub fn Case.from_json(source: [u8]) -> Case fails json.Error { json.decode_strict<Case>(source) }
