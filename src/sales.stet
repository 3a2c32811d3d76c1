// The order that a payment was for, as far as the amounts depend on it.
import ./records { Amount, Document, ListedPayment, OrderRecord, Payment }

// `others` is the sum of the order's other payments, which may be 0 even if it has some.
pub data Sale { total: Amount, others: i128, has_other_payments: Bool } where others >= 0

// With no order record, the payment is taken to be for the whole order.
pub fn Sale.of(payment: Payment, usable: [Document]) -> Sale {
  claim if usable.first_where(one => one.details is :order(_))?.details is some(:order(record)) {
    result.total == record.total
      and result.others == paid_by_others(payment, record)
      and result.has_other_payments == (record.payments.size >= 2)
  } else {
    result.total == payment.amount and result.others == 0 and not result.has_other_payments
  }

  for document in usable {
    :order(record) = document.details else continue
    others = record.payments.sum(listed => i128(other_amount(payment, listed)))
    return Sale { total: record.total, others, has_other_payments: record.payments.size > 1 }
  }

  Sale { total: payment.amount, others: 0, has_other_payments: false }
}

fn other_amount(payment: Payment, listed: ListedPayment) -> Amount {
  if listed.transaction == payment.transaction { 0 } else { listed.amount }
}

pub spec fn paid_by_others(payment: Payment, record: OrderRecord) -> Int {
  record.payments
    .filter(listed => listed.transaction != payment.transaction)
    .sum(listed => listed.amount)
}
