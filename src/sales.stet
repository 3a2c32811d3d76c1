// The order that a payment was for, as far as the amounts depend on it.
import ./records { Amount, Document, ListedPayment, OrderRecord, Payment }

// `others` is the sum of the order's other payments, which may be 0 even if it has some.
// `awaited` has the goods on their receipts that their own parcels didn't deliver.
pub data Sale {
  total: Amount,
  others: i128,
  has_other_payments: Bool,
  awaited: Map<Text, Int> = Map(),
} where others >= 0

// With no order record, the payment is taken to be for the whole order.
pub fn Sale.of(payment: Payment, usable: [Document]) -> Sale {
  claim if usable.first_where(one => one.details is :order(_))?.details is some(:order(record)) {
    result.total == record.total
      and result.others == paid_by_others(payment, record)
      and result.has_other_payments == (record.payments.size >= 2)
  } else {
    result.total == payment.amount and result.others == 0 and not result.has_other_payments
  }

  for document in usable {
    :order(record) = document.details else continue
    others = record.payments.sum(listed => i128(other_amount(payment, listed)))
    return Sale {
      total: record.total,
      others,
      has_other_payments: record.payments.size > 1,
      awaited: awaited_by_others(payment, usable),
    }
  }

  Sale { total: payment.amount, others: 0, has_other_payments: false }
}

fn other_amount(payment: Payment, listed: ListedPayment) -> Amount {
  if listed.transaction == payment.transaction { 0 } else { listed.amount }
}

pub spec fn paid_by_others(payment: Payment, record: OrderRecord) -> Int {
  record.payments
    .filter(listed => listed.transaction != payment.transaction)
    .sum(listed => listed.amount)
}

// One payment's parcels never make up for another's goods.
fn awaited_by_others(payment: Payment, usable: [Document]) -> Map<Text, Int> {
  theirs =
    usable.filter(one => one.purchase.transaction is some(number) and number != payment.transaction)

  var awaited = Map<Text, Int>()
  for _, documents in theirs.group_by(one => one.purchase.transaction) {
    for item, quantity in undelivered(documents) { awaited.get_or_insert(item, 0) += quantity }
  }

  awaited
}

// The documents are one payment's. Its receipts may repeat each other, so they aren't added up.
fn undelivered(documents: [Document]) -> Map<Text, Int> {
  var left = Map<Text, Int>()
  for document in documents {
    :receipt(receipt) = document.details else continue
    var sold = Map<Text, Int>()
    for line in receipt.lines { sold.get_or_insert(line.item, 0) += line.quantity }
    for item, quantity in sold { left[item] = max(left.get(item) else 0, quantity) }
  }

  for document in documents {
    :delivery(parcel) = document.details else continue
    :items(contents) = parcel.contents else return Map()
    for packed in contents {
      if edit left.get(packed.item) is some(count) { count = max(count - packed.quantity, 0) }
    }
  }

  left
}
