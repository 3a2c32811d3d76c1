// Why reprints and declined tries change nothing that's known of an order.
part of matching

pub proof fn noise_casts_no_doubt(payment: Payment, documents: [Document]) {
  spec rest = documents.filter(other => not is_noise(payment, documents, other))

  claim every one: Document {
    is_uncertain(payment, documents, one) == is_uncertain(payment, rest, one)
  }

  claim every order: Name {
    was_for(payment, documents, order) == was_for(payment, rest, order)
      and is_used_elsewhere(payment, documents, order) == is_used_elsewhere(payment, rest, order)
  }

  claim trusted_record(payment, documents) == trusted_record(payment, rest)

  noise_is_no_link(payment, documents)

  prove every one: Document {
    is_uncertain(payment, documents, one) == is_uncertain(payment, rest, one)
  }

  prove every order: Name {
    was_for(payment, documents, order) == was_for(payment, rest, order)
  }

  prove fitting_record(payment, documents) == fitting_record(payment, rest) by {
    first_record_stays(payment, documents, documents)
  }

  prove every one in documents {
    went_through(payment, documents, one) == went_through(payment, rest, one)
  }
}

pub proof fn noise_is_no_link(payment: Payment, documents: [Document]) {
  spec rest = documents.filter(other => not is_noise(payment, documents, other))

  claim every one in rest { documents.has(one) }
  claim every one in documents {
    if agrees(payment, one) or (one.details is :terminal(record) and record.approved) {
      rest.has(one)
    }
  }

  claim every one: Document {
    differs_from_link(payment, documents, one) == differs_from_link(payment, rest, one)
  }
}

proof fn first_record_stays(payment: Payment, noisy: [Document], documents: [Document]) {
  claim documents.first_where(one => is_order_record(payment, one))
    == documents
      .filter(other => not is_noise(payment, noisy, other))
      .first_where(one => is_order_record(payment, one))

  if documents.last() is some(last) {
    first_record_stays(payment, noisy, documents[..documents.size - 1])
  }
}
