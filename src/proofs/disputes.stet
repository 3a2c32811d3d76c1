// What `judge` needs to know of the usable documents: its order record, refunds and readings.
part of disputes

spec fn has_one_record(payment: Payment, documents: [Document]) -> Bool {
  documents.count(one => belonging.is_fitting_record(payment, one)) <= 1
}

proof fn usable_record_is_trusted(dispute: Dispute, documents: [Document], record: Document) {
  spec payment = dispute.payment

  require has_one_record(payment, documents)

  claim if record.details is :order(_) and usability.usable(dispute, documents).has(record) {
    belonging.trusted_record(payment, documents) == record
      and belonging.is_fitting_record(payment, record)
  }

  if record.details is :order(_) and usability.usable(dispute, documents).has(record) {
    prove belonging.belongs(dispute, documents, record)
      and belonging.is_fitting_record(payment, record)
    prove belonging.fitting_record(payment, documents) is not none
  }
}

proof fn record_gives_sale(dispute: Dispute, documents: [Document], record: Document) {
  spec usable = usability.usable(dispute, documents)

  require has_one_record(dispute.payment, documents), usable.has(record)

  claim if record.details is :order(_) {
    usable.first_where(one => one.details is :order(_)) == record
  }

  if usable.first_where(one => one.details is :order(_)) is some(first) {
    usable_record_is_trusted(dispute, documents, first)
  }
}

proof fn backing_leaves_room(
  dispute: Dispute,
  sale: Sale,
  whole: OrderRecord,
  list: [Document],
  requires: [Requirement],
  contested: Int,
  backed: Int,
) {
  claim if 0 < contested <= backed
      and backing.defends(dispute, sale, list, requires, backed)
      and sale.total == whole.total
      and sale.has_other_payments == (whole.payments.size >= 2)
      and sale.others == sales.paid_by_others(dispute.payment, whole) {
    leaves_room(dispute, sale, whole, list, requires, contested)
  }
}

proof fn refunds_are_this_payments(dispute: Dispute, sale: Sale, documents: [Document]) {
  spec payment = dispute.payment
  spec usable = usability.usable(dispute, documents)

  require has_one_record(payment, documents)
  require sale.has_other_payments
    == (usable.first_where(one => one.details is :order(_))?.details is some(:order(whole))
      and whole.payments.size >= 2)

  claim amounts.paid_back(payment, sale, usable) <= surely_paid_back(payment, documents, usable)
  claim every refund in usable {
    if refund.details is :refund(_) {
      amounts.is_anothers(payment, sale, refund)
        == not is_only_payment(payment, documents, usable, refund)
    }
  }

  usability.trusted_record_is_usable(dispute, documents)
  prove every record in usable {
    if record.details is :order(whole) {
      belonging.trusted_record(payment, documents) == record
        and belonging.is_fitting_record(payment, record)
        and sale.has_other_payments == (whole.payments.size >= 2)
    }
  } by {
    usable_record_is_trusted(dispute, documents, record)
  }

  prove every refund in usable {
    if refund.details is :refund(_)
        and refund.purchase.transaction is some(number)
        and number != payment.transaction {
      belonging.has_own_number(payment, documents, refund) == not sale.has_other_payments
    }
  } by {
    belonging.other_number_is_listed_or_own(dispute, documents, refund)
  }

  prove every refund in usable {
    every record in usable {
      if refund.details is :refund(_)
          and (refund.purchase.transaction is none
            or belonging.has_own_number(payment, documents, refund))
          and record.details is :order(whole) {
        whole.payments.size == 1
      }
    }
  }
}

proof fn readings_agree(dispute: Dispute, documents: [Document]) {
  spec usable = usability.usable(dispute, documents)
  claim every one in usable {
    if one.details is :terminal(record) {
      documents.has(one)
        and usability.approved_reading(dispute.payment, one) == record.reading
        and usability.is_undisputed(dispute.payment, documents, record.reading)
    }
  }

  claim every one in usable {
    every other in usable {
      if one.details is :terminal(a) and other.details is :terminal(b) { a.reading == b.reading }
    }
  }
}

proof fn orderless_refund_is_anothers(
  dispute: Dispute,
  sale: Sale,
  documents: [Document],
  one: Document,
) {
  spec usable = usability.usable(dispute, documents)

  require has_one_record(dispute.payment, documents)
  require sale.has_other_payments
    == (usable.first_where(other => other.details is :order(_))?.details is some(:order(whole))
      and whole.payments.size >= 2)

  claim if usable.has(one)
      and belonging.needs_link(dispute.payment, one)
      and one.purchase.order is none {
    amounts.is_other_refund(dispute.payment, sale, one)
  }

  refunds_are_this_payments(dispute, sale, documents)
}
