// Why a usable parcel has its receipt, why a trusted order record is usable, and why neither noise
// nor a refund with a number of its own makes another document more or less usable.
part of usability

proof fn parcel_has_receipt(dispute: Dispute, documents: [Document], parcel: Document) {
  spec payment = dispute.payment

  require parcel.details is :delivery(_), is_usable(dispute, documents, parcel)

  claim if any receipt in documents {
    is_usable(dispute, documents, receipt) and addresses.on_receipt(receipt) is not none
  } {
    any receipt in documents {
      is_usable(dispute, documents, receipt) and addresses.went_to(parcel, receipt)
    }
  }

  claim if names_address(payment, documents) {
    any receipt in documents {
      (belonging.agrees(payment, receipt) or is_usable(dispute, documents, receipt))
        and addresses.went_to(parcel, receipt)
    }
  }

  trusted_record_is_usable(dispute, documents)
  unfold is_usable(dispute, documents, parcel)
  spec is_linked = has_sound_link(dispute, documents)
  prove if is_linked { names_order(payment, documents) }
  prove every receipt in documents {
    if receipt.details is :receipt(_) {
      is_usable(dispute, documents, receipt)
        == (belonging.belongs(dispute, documents, receipt)
          and (is_linked or not belonging.needs_link(payment, receipt)))
    }
  } by {
    unfold is_usable(dispute, documents, receipt)
  }

  // With a usable link, the order isn't in doubt.
  prove every receipt in documents {
    if is_linked
        and receipt.details is :receipt(_)
        and belonging.is_link(payment, documents, receipt) {
      belonging.belongs(dispute, documents, receipt)
    }
  }

  prove every receipt in documents {
    if receipt.details is :receipt(_) and belonging.belongs(dispute, documents, receipt) {
      belonging.agrees(payment, receipt) or is_linked
    }
  }

  prove every receipt in documents {
    gives_address(dispute, documents, receipt, is_linked)
      == (is_usable(dispute, documents, receipt) and addresses.on_receipt(receipt) is not none)
  }

  prove not went_astray(dispute, documents, parcel, is_linked)
}

pub proof fn trusted_record_is_usable(dispute: Dispute, documents: [Document]) {
  claim if belonging.trusted_record(dispute.payment, documents) is some(record) {
    documents.has(record)
      and is_usable(dispute, documents, record)
      and belonging.is_link(dispute.payment, documents, record)
      and has_sound_link(dispute, documents)
  }
}

proof fn noise_is_unsound(dispute: Dispute, documents: [Document], one: Document) {
  claim if belonging.is_noise(dispute.payment, documents, one) {
    not is_sound(dispute, documents, one)
  }
}

proof fn noise_changes_no_flaw(dispute: Dispute, documents: [Document], document: Document) {
  spec payment = dispute.payment
  spec rest = documents.filter(other => not belonging.is_noise(payment, documents, other))

  require documents.has(document)

  claim went_astray(dispute, documents, document, false)
    == went_astray(dispute, rest, document, false)
  claim is_sound(dispute, documents, document) == is_sound(dispute, rest, document)
  claim belonging.is_link(payment, documents, document)
    == belonging.is_link(payment, rest, document)

  belonging.noise_is_no_link(payment, documents)
  belonging.noise_casts_no_doubt(payment, documents)
  belonging.noise_is_no_rival(payment, documents)
  belonging.approvals_decide(payment, documents, rest)

  prove every one in documents {
    belonging.belongs(dispute, documents, one) == belonging.belongs(dispute, rest, one)
  }

  prove every one in documents {
    if belonging.belongs(dispute, documents, one) { rest.has(one) }
  }

  prove names_order(payment, documents) == names_order(payment, rest)
  prove every reading: Reading {
    is_undisputed(payment, documents, reading) == is_undisputed(payment, rest, reading)
  }

  prove went_astray(dispute, documents, document, true)
    == went_astray(dispute, rest, document, true)
}

proof fn noise_changes_no_link(dispute: Dispute, documents: [Document]) {
  spec payment = dispute.payment
  spec rest = documents.filter(other => not belonging.is_noise(payment, documents, other))
  claim has_sound_link(dispute, documents) == has_sound_link(dispute, rest)

  if documents.first_where(
    one => belonging.is_link(payment, documents, one) and is_sound(dispute, documents, one)
  ) is some(link) {
    noise_changes_no_flaw(dispute, documents, link)
    noise_is_unsound(dispute, documents, link)
    prove rest.has(link)
  } else if rest.first_where(
    one => belonging.is_link(payment, rest, one) and is_sound(dispute, rest, one)
  ) is some(link) {
    noise_changes_no_flaw(dispute, documents, link)
  }
}

proof fn filters_agree(
  dispute: Dispute,
  noisy: [Document],
  quiet: [Document],
  documents: [Document],
) {
  require every one in documents {
    is_usable(dispute, noisy, one)
      == (not belonging.is_noise(dispute.payment, noisy, one) and is_usable(dispute, quiet, one))
  }

  claim documents.filter(one => is_usable(dispute, noisy, one))
    == documents
      .filter(other => not belonging.is_noise(dispute.payment, noisy, other))
      .filter(one => is_usable(dispute, quiet, one))

  if documents.last() is some(last) {
    before = documents[..documents.size - 1]
    filters_agree(dispute, noisy, quiet, before)
  }
}

proof fn refund_changes_no_flaw(
  dispute: Dispute,
  more: [Document],
  rest: [Document],
  refund: Document,
  document: Document,
) {
  spec payment = dispute.payment

  require belonging.adds_own_refund(payment, more, rest, refund)

  claim is_sound(dispute, more, document) == is_sound(dispute, rest, document)
  claim went_astray(dispute, more, document, false) == went_astray(dispute, rest, document, false)
  claim belonging.is_link(payment, more, document) == belonging.is_link(payment, rest, document)

  belonging.refund_changes_no_match(dispute, more, rest, refund)
  prove names_order(payment, more) == names_order(payment, rest)
  prove every reading: Reading {
    is_undisputed(payment, more, reading) == is_undisputed(payment, rest, reading)
  }

  prove went_astray(dispute, more, document, true) == went_astray(dispute, rest, document, true)
}

proof fn refund_changes_no_link(
  dispute: Dispute,
  more: [Document],
  rest: [Document],
  refund: Document,
) {
  spec payment = dispute.payment

  require belonging.adds_own_refund(payment, more, rest, refund)

  claim has_sound_link(dispute, more) == has_sound_link(dispute, rest)

  if more.first_where(one => belonging.is_link(payment, more, one) and is_sound(dispute, more, one))
      is some(link) {
    refund_changes_no_flaw(dispute, more, rest, refund, link)
    prove rest.has(link)
  } else if rest.first_where(
    one => belonging.is_link(payment, rest, one) and is_sound(dispute, rest, one)
  ) is some(link) {
    refund_changes_no_flaw(dispute, more, rest, refund, link)
  }
}

proof fn refund_changes_no_use(
  dispute: Dispute,
  more: [Document],
  rest: [Document],
  refund: Document,
  document: Document,
) {
  require belonging.adds_own_refund(dispute.payment, more, rest, refund)

  claim is_usable(dispute, more, document) == is_usable(dispute, rest, document) by {
    unfold is_usable(dispute, more, document)
    unfold is_usable(dispute, rest, document)
  }

  refund_changes_no_flaw(dispute, more, rest, refund, document)
  refund_changes_no_link(dispute, more, rest, refund)
}
