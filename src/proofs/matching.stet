// Why `mismatch` lets in just the documents that belong, and why noise changes none of its answers.
part of matching

// No document of another purchase gets in, and none of this purchase's is left out.
pub proof fn matching_is_exact(dispute: Dispute, documents: [Document], document: Document) {
  require documents.has(document)

  claim (mismatch(dispute, Numbers.of(dispute.payment, documents), document) is none)
    == belonging.belongs(dispute, documents, document)

  spec payment = dispute.payment
  spec numbers = Numbers.of(payment, documents)
  prove numbers.listed.refunds_listed_payment(payment, document)
    == belonging.refunds_listed_payment(payment, documents, numbers.record, document)
  prove numbers.links.reuse.is_uncertain(payment, document)
    == belonging.is_uncertain(payment, documents, document)
  prove numbers.links.other_card_orders.is_other_cards_receipt(payment, document)
    == belonging.is_other_cards_receipt(payment, documents, document)
  prove if belonging.is_listed_payment(payment, numbers.record, document) {
    not belonging.belongs(dispute, documents, document)
  }
}

// Every document is matched as it would be if the records had no noise.
pub proof fn noise_changes_nothing(dispute: Dispute, documents: [Document], document: Document) {
  spec payment = dispute.payment
  spec rest = documents.filter(other => not belonging.is_noise(payment, documents, other))

  claim mismatch(dispute, Numbers.of(payment, documents), document)
    == mismatch(dispute, Numbers.of(payment, rest), document)

  links_ignore_noise(payment, documents)
  belonging.noise_casts_no_doubt(payment, documents)
  belonging.noise_is_no_rival(payment, documents)
  belonging.approvals_decide(payment, documents, rest)
  prove every one in documents {
    if belonging.is_link(payment, documents, one) { rest.has(one) }
  }

  prove is_order_of(payment, documents, Numbers.of(payment, rest).order)
  prove Numbers.of(payment, documents).order == Numbers.of(payment, rest).order
  spec noisy = Numbers.of(payment, documents)
  spec quiet = Numbers.of(payment, rest)
  prove noisy.record == quiet.record
  prove noisy.links.other_card_orders.is_other_cards_receipt(payment, document)
    == quiet.links.other_card_orders.is_other_cards_receipt(payment, document)
  prove noisy.listed.refunds_listed_payment(payment, document)
    == quiet.listed.refunds_listed_payment(payment, document)
  prove noisy.links.reuse.is_uncertain(payment, document)
    == quiet.links.reuse.is_uncertain(payment, document)
  prove noisy.rivals.has_own_number(payment, document)
    == quiet.rivals.has_own_number(payment, document)
  prove noisy.rivals.has_rival(document) == quiet.rivals.has_rival(document)
  prove every order: Text {
    noisy.paid_elsewhere.has(order) == quiet.paid_elsewhere.has(order)
  }
}

// Nor does noise change which documents are links.
pub proof fn links_ignore_noise(payment: Payment, documents: [Document]) {
  spec rest = documents.filter(other => not belonging.is_noise(payment, documents, other))

  claim identical(Links.of(payment, documents), Links.of(payment, rest))

  belonging.noise_is_no_link(payment, documents)
  other_card_orders_stay(payment, documents, documents)

  // Only an approved record shares the number, and none of those is noise.
  prove every one in documents {
    if belonging.shares_transaction(payment, documents, one) { rest.has(one) }
  }
}

proof fn other_card_orders_stay(payment: Payment, noisy: [Document], documents: [Document]) {
  claim documents.filter_map(document => other_cards_order(payment, document))
    == documents
      .filter(other => not belonging.is_noise(payment, noisy, other))
      .filter_map(document => other_cards_order(payment, document))

  if documents.last() is some(last) {
    other_card_orders_stay(payment, noisy, documents[..documents.size - 1])
  }
}
