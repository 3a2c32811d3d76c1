// The order that a payment was for, as far as the amounts depend on it.
import ./counts { Counts }
import ./records { Amount, Document, ListedPayment, OrderRecord, Payment }

// `others` is the sum of the order's other payments, which may be 0 even if it has some.
// `awaited` has the goods on their receipts that their own parcels didn't deliver.
pub data Sale { total: Amount, others: i128, has_other_payments: Bool, awaited: Counts = Counts() }
  where others >= 0

// With no order record, the payment is taken to be for the whole order.
pub fn Sale.of(payment: Payment, usable: [Document]) -> Sale {
  claim is_sale_of(payment, usable, result)

  for document in usable {
    :order(record) = document.details else continue
    others = record.payments.sum(listed => i128(other_amount(payment, listed)))
    return Sale {
      total: record.total,
      others,
      has_other_payments: record.payments.size > 1,
      awaited: awaited_by_others(payment, record.payments, usable),
    }
  }

  Sale { total: payment.amount, others: 0, has_other_payments: false }
}

pub spec fn is_sale_of(payment: Payment, usable: [Document], sale: Sale) -> Bool {
  if usable.first_where(one => one.details is :order(_))?.details is some(:order(record)) {
    sale.total == record.total
      and sale.others == paid_by_others(payment, record)
      and sale.has_other_payments == (record.payments.size >= 2)
      and every item: Text {
        sale.awaited.count(item) == awaited_of(payment, record.payments, usable, item)
      }
  } else {
    sale.total == payment.amount and sale.others == 0 and not sale.has_other_payments
  }
}

fn other_amount(payment: Payment, listed: ListedPayment) -> Amount {
  if listed.transaction == payment.transaction { 0 } else { listed.amount }
}

pub spec fn paid_by_others(payment: Payment, record: OrderRecord) -> Int {
  record.payments
    .filter(listed => listed.transaction != payment.transaction)
    .sum(listed => listed.amount)
}

// How many of the item the other payments bought, and their own parcels didn't deliver. One
// payment's parcels never make up for another's goods.
pub spec fn awaited_of(
  payment: Payment,
  payments: [ListedPayment],
  usable: [Document],
  item: Text,
) -> Int {
  payments.sum(listed => if listed.transaction == payment.transaction {
    0
  } else {
    undelivered_of(usable.filter(one => one.purchase.transaction == listed.transaction), item)
  })
}

// The documents are one payment's. Its receipts may repeat each other, so they aren't added up.
spec fn undelivered_of(documents: [Document], item: Text) -> Int {
  if documents.any(one => has_everything(one)) { return 0 }
  max(most_sold(documents, item) - documents.sum(one => packed_in(one, item)), 0)
}

spec fn has_everything(document: Document) -> Bool {
  document.details is :delivery(parcel) and parcel.contents == :whole_order
}

spec fn most_sold(documents: [Document], item: Text) -> Int {
  claim result >= 0

  last = documents.last() else return 0
  sold = if last.details is :receipt(receipt) { counts.quantity_of(receipt.lines, item) } else { 0 }
  max(most_sold(documents[..documents.size - 1], item), sold)
}

spec fn packed_in(document: Document, item: Text) -> Int {
  claim result >= 0

  :delivery(parcel) = document.details else return 0
  if parcel.contents is :items(contents) { counts.packed_of(contents, item) } else { 0 }
}

fn awaited_by_others(payment: Payment, payments: [ListedPayment], usable: [Document]) -> Counts {
  claim every item: Text {
    result.count(item) == awaited_of(payment, payments, usable, item)
  }

  groups = usable.group_by(one => one.purchase.transaction)
  var awaited = Counts()
  for at, listed in payments {
    invariant every item: Text {
      awaited.count(item) == awaited_of(payment, payments[..at], usable, item)
    }

    if listed.transaction == payment.transaction { continue }
    documents = groups.get(listed.transaction) else continue
    prove documents == usable.filter(one => one.purchase.transaction == listed.transaction)
    awaited.add(undelivered(documents))
  }

  awaited
}

fn undelivered(documents: [Document]) -> Counts {
  claim every item: Text { result.count(item) == undelivered_of(documents, item) }

  var sold = Counts(), delivered = Counts()
  for at, document in documents {
    invariant not documents[..at].any(one => has_everything(one))
    invariant every item: Text {
      sold.count(item) == most_sold(documents[..at], item)
        and delivered.count(item) == documents[..at].sum(one => packed_in(one, item))
    }

    if document.details is :receipt(receipt) { sold.raise_to(Counts.sold_on(receipt.lines)) }
    :delivery(parcel) = document.details else continue
    :items(contents) = parcel.contents else return Counts()
    delivered.add_parcel(contents)
  }

  sold.take_off(delivered)
  sold
}
