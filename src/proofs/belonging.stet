// What follows from the definitions: that noise, or a refund with a number of its own, changes no
// other document's match, and whose a refund under another number is.
part of belonging

pub proof fn noise_casts_no_doubt(payment: Payment, documents: [Document]) {
  spec rest = documents.filter(other => not is_noise(payment, documents, other))

  claim every one: Document {
    is_uncertain(payment, documents, one) == is_uncertain(payment, rest, one)
  }

  claim every order: Name {
    was_for(payment, documents, order) == was_for(payment, rest, order)
      and is_used_elsewhere(payment, documents, order) == is_used_elsewhere(payment, rest, order)
  }

  claim trusted_record(payment, documents) == trusted_record(payment, rest)

  noise_is_no_link(payment, documents)
  approvals_decide(payment, documents, rest)
  noise_is_no_rival(payment, documents)

  prove every one: Document {
    is_uncertain(payment, documents, one) == is_uncertain(payment, rest, one)
  }

  prove every order: Name {
    was_for(payment, documents, order) == was_for(payment, rest, order)
  }

  prove fitting_record(payment, documents) == fitting_record(payment, rest) by {
    first_record_stays(payment, documents, documents)
  }

  prove every one in documents {
    went_through(payment, documents, one) == went_through(payment, rest, one)
  }
}

pub proof fn noise_is_no_link(payment: Payment, documents: [Document]) {
  spec rest = documents.filter(other => not is_noise(payment, documents, other))

  claim every one in rest { documents.has(one) }
  claim every one in documents {
    if agrees(payment, one) or (one.details is :terminal(record) and record.approved) {
      rest.has(one)
    }
  }

  claim every one: Document {
    differs_from_link(payment, documents, one) == differs_from_link(payment, rest, one)
  }

  claim have_same_approvals(documents, rest)

  approvals_decide(payment, documents, rest)
}

pub spec fn have_same_approvals(more: [Document], rest: [Document]) -> Bool {
  (every one in rest { more.has(one) }) and every one in more {
    if one.details is :terminal(record) and record.approved { rest.has(one) }
  }
}

// These go by the approved terminal records alone.
pub proof fn approvals_decide(payment: Payment, more: [Document], rest: [Document]) {
  require have_same_approvals(more, rest)

  claim every one: Document {
    is_other_cards_receipt(payment, more, one) == is_other_cards_receipt(payment, rest, one)
  }

  claim every number: Name? {
    every day: time.Date {
      was_on_other_cards(payment, more, number, day)
        == was_on_other_cards(payment, rest, number, day)
    }
  }

  claim every record: Document? {
    every one: Document {
      refunds_listed_payment(payment, more, record, one)
        == refunds_listed_payment(payment, rest, record, one)
    }
  }
}

proof fn first_record_stays(payment: Payment, noisy: [Document], documents: [Document]) {
  claim documents.first_where(one => is_fitting_record(payment, one))
    == documents
      .filter(other => not is_noise(payment, noisy, other))
      .first_where(one => is_fitting_record(payment, one))

  if documents.last() is some(last) {
    first_record_stays(payment, noisy, documents[..documents.size - 1])
  }
}

// A refund with another number is a listed payment's if there are several, and else has its own.
pub proof fn other_number_is_listed_or_own(
  dispute: Dispute,
  documents: [Document],
  refund: Document,
) {
  spec payment = dispute.payment

  claim if refund.details is :refund(_)
      and refund.purchase.transaction is some(number)
      and number != payment.transaction
      and belongs(dispute, documents, refund) {
    has_own_number(payment, documents, refund)
      == not (trusted_record(payment, documents)?.details is some(:order(whole))
        and whole.payments.size >= 2)
  }

  if trusted_record(payment, documents) is some(record) and record.details is :order(whole) {
    prove record.date <= payment.date
  }
}

pub proof fn noise_is_no_rival(payment: Payment, documents: [Document]) {
  spec rest = documents.filter(other => not is_noise(payment, documents, other))

  claim every refund: Document {
    has_own_number(payment, documents, refund) == has_own_number(payment, rest, refund)
      and has_rival(payment, documents, refund) == has_rival(payment, rest, refund)
  }

  approvals_decide(payment, documents, rest)
  prove every one in documents {
    shows_rival(payment, documents, one) == shows_rival(payment, rest, one)
  }
}

// Whether `more` is `rest` and a refund with a number of its own.
pub spec fn adds_own_refund(
  payment: Payment,
  more: [Document],
  rest: [Document],
  refund: Document,
) -> Bool {
  has_own_number(payment, more, refund)
    and (every one in rest { more.has(one) })
    and (every one in more { rest.has(one) or one == refund })
    and fitting_record(payment, more) == fitting_record(payment, rest)
}

pub proof fn refund_changes_no_match(
  dispute: Dispute,
  more: [Document],
  rest: [Document],
  refund: Document,
) {
  spec payment = dispute.payment

  require adds_own_refund(payment, more, rest, refund)

  claim every one: Document {
    belongs(dispute, more, one) == belongs(dispute, rest, one)
      and is_link(payment, more, one) == is_link(payment, rest, one)
  }

  approvals_decide(payment, more, rest)
  prove every one: Document {
    differs_from_link(payment, more, one) == differs_from_link(payment, rest, one)
      and went_through(payment, more, one) == went_through(payment, rest, one)
  }

  prove every one: Document {
    is_uncertain(payment, more, one) == is_uncertain(payment, rest, one)
  }

  prove every one: Document {
    shows_rival(payment, more, one) == shows_rival(payment, rest, one)
  }

  prove every one: Document {
    has_own_number(payment, more, one) == has_own_number(payment, rest, one)
      and has_rival(payment, more, one) == has_rival(payment, rest, one)
  }

  prove every order: Name {
    was_for(payment, more, order) == was_for(payment, rest, order)
  }

  prove every order: Name {
    is_used_elsewhere(payment, more, order) == is_used_elsewhere(payment, rest, order)
  }

  prove trusted_record(payment, more) == trusted_record(payment, rest)

  prove every one: Document {
    is_mistyped(payment, more, one) == is_mistyped(payment, rest, one)
  }
}
