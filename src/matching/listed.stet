// Finds the documents that an order record accounts for.
part of matching

// How an order record accounts for a document that might otherwise be another purchase's.
type Role = fits | other_payment | vague_refund | declined_try

fn role_under(payment: Payment, record: Document?, document: Document) -> Role? {
  claim if record is not some(opened) or belonging.is_fitting_record(payment, opened) {
    (result == :fits) == belonging.fits_order(payment, record, document)
  }

  claim (result == :other_payment) == belonging.is_listed_payment(payment, record, document)
  claim (result == :vague_refund) == belonging.is_vague_refund(record, document)
  claim (result == :declined_try)
    == (document.details is :terminal(slip)
      and not slip.approved
      and not belonging.is_listed_payment(payment, record, document)
      and any listed in belonging.payments_over(record, document) { document.date <= listed.date })

  opened = try record
  :order(whole) = opened.details else return none
  stated = document.purchase
  if stated.merchant != opened.purchase.merchant or stated.order != opened.purchase.order {
    return none
  }

  if document.date < opened.date { return none }

  names_another = stated.transaction != payment.transaction
    and whole.payments.any(listed => stated.transaction == listed.transaction)
  is_in_currency = stated.currency is none or stated.currency == payment.currency
  match document.details {
    :terminal(_) if names_another and lists(whole, stated.transaction, document.date) =>
      :other_payment
    :terminal(slip)
      if not slip.approved and whole.payments.any(listed => document.date <= listed.date) =>
        :declined_try
    :refund(_) if stated.transaction is none and whole.payments.size > 1 => :vague_refund
    :receipt(_) | :delivery(_) | :refund(_) if names_another and is_in_currency => :fits
    :receipt(_) | :delivery(_) if contradiction(payment, document) is none | some(:wrong_date) =>
      :fits
    else => none
  }
}

// The transactions that the order record lists, and those that were approved for something else.
type Listed { paid: FirstDays, belied: FirstDays }

spec fn is_listed_of(
  payment: Payment,
  documents: [Document],
  record: Document?,
  listed: Listed,
) -> Bool {
  every refund: Document {
    listed.refunds_listed_payment(payment, refund)
      == belonging.refunds_listed_payment(payment, documents, record, refund)
  }
}

fn Listed.of(payment: Payment, record: Document?, documents: [Document]) -> Listed {
  claim is_listed_of(payment, documents, record, result)

  var paid = FirstDays.new(), belied = FirstDays.new()
  if record is some(opened) and opened.details is :order(whole) {
    var payments = Set<DatedTransaction>()
    for at, one in whole.payments {
      invariant every number: Name? {
        every day: time.Date {
          paid.seen_by(number, day) == any listed in whole.payments[..at] {
            number == listed.transaction and listed.date <= day
          }
        }
      }

      invariant every key: DatedTransaction {
        payments.has(key) == any listed in whole.payments[..at] {
          key.number == listed.transaction and key.day == listed.date
        }
      }

      paid.add(one.transaction, one.date)
      _ = payments.add(dated_payment(one))
    }

    for at, other in documents {
      invariant every number: Name? {
        every day: time.Date {
          belied.seen_by(number, day) == any one in documents[..at] {
            belonging.belies_record(payment, opened, one)
              and one.purchase.transaction == number
              and one.date <= day
          }
        }
      }

      stated = other.purchase
      if is_approved_elsewhere(payment, other)
          and ((stated.order is not none and stated.order != opened.purchase.order)
            or not payments.has(dated(other))) {
        belied.add(stated.transaction, other.date)
      }
    }
  }

  Listed { paid, belied }
}

// Whether the document is another listed payment's refund, though it names no order.
fn Listed.refunds_listed_payment(self, payment: Payment, document: Document) -> Bool {
  stated = document.purchase
  document.details is :refund(_)
    and stated.order is none
    and contradiction(payment, document) == :other_transaction
    and (stated.currency is none or stated.currency == payment.currency)
    and @paid.seen_by(stated.transaction, document.date)
    and not @belied.seen_by(stated.transaction, document.date)
}
