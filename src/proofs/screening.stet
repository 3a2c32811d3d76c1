// Why the facts that `screen` gathers find the same flaws as the definitions in usability.stet.
part of screening

spec fn is_matched_by(case: Case, numbers: Numbers) -> Bool {
  payment = case.dispute.payment
  every one in case.documents {
    (matching.mismatch(case.dispute, numbers, one) is none)
        == belonging.belongs(case.dispute, case.documents, one)
      and numbers.links.is_link(payment, one) == belonging.is_link(payment, case.documents, one)
  }
}

spec fn has_readings(case: Case, readings: Set<Reading>) -> Bool {
  every reading: Reading {
    readings.has(reading)
      == case.documents.any(one => usability.approved_reading(case.dispute.payment, one) == reading)
  }
}

spec fn gives(case: Case, receipt: Document, by_order: Bool, address: Text) -> Bool {
  usability.gives_address(case.dispute, case.documents, receipt, by_order)
    and addresses.on_receipt(receipt) == address
}

spec fn has_addresses(case: Case, found: Set<Text>, by_order: Bool) -> Bool {
  every address: Text {
    found.has(address) == any one in case.documents { gives(case, one, by_order, address) }
  }
}

spec fn is_flawless(document: Document, dispute: Dispute, facts: Facts) -> Bool {
  match document.details {
    :terminal(record) => record.approved and facts.readings.size <= 1
    :receipt(_) | :order(_) => true
    :refund(refund) => refund.status == :completed
    :delivery(parcel) => parcel.status == :delivered
      and document.date <= dispute.filed
      and addresses.is_allowed(facts.addresses, document)
  }
}

proof fn addresses_are_exact(case: Case, found: Set<Text>, by_order: Bool, parcel: Document) {
  require has_addresses(case, found, by_order)
  claim usability.went_astray(case.dispute, case.documents, parcel, by_order)
    == (parcel.details is :delivery(_) and not addresses.is_allowed(found, parcel))

  prove every one in case.documents {
    if usability.gives_address(case.dispute, case.documents, one, by_order) {
      addresses.on_receipt(one) is some(address) and found.has(address)
    }
  }
}

proof fn flaws_are_exact(case: Case, facts: Facts, document: Document) {
  spec payment = case.dispute.payment

  require case.documents.has(document), has_readings(case, facts.readings)
  require has_addresses(case, facts.addresses, usability.names_order(payment, case.documents))

  claim usability.is_sound(case.dispute, case.documents, document)
    == (belonging.belongs(case.dispute, case.documents, document)
      and is_flawless(document, case.dispute, facts))

  addresses_are_exact(
    case,
    facts.addresses,
    usability.names_order(payment, case.documents),
    document,
  )
  if usability.approved_reading(payment, document) is some(reading) {
    prove facts.readings.has(reading)
    if usability.is_undisputed(payment, case.documents, reading) {
      prove every other in facts.readings { other == reading }
      prove facts.readings.size == 1
    }
  }
}

// `facts` is `at_first`, less the addresses that can't be relied on without a link.
proof fn choice_is_exact(
  case: Case,
  at_first: Facts,
  facts: Facts,
  has_link: Bool,
  document: Document,
) {
  spec payment = case.dispute.payment
  spec direct = at_first.direct_addresses
  spec belongs = belonging.belongs(case.dispute, case.documents, document)

  require has_link == usability.has_sound_link(case.dispute, case.documents)
  require has_addresses(case, direct, false),
    every address in direct { at_first.addresses.has(address) }
  require facts.readings.size == at_first.readings.size
  require facts.addresses == if has_link or direct.is_empty() { at_first.addresses } else { direct }
  require usability.is_sound(case.dispute, case.documents, document)
    == (belongs and is_flawless(document, case.dispute, at_first))

  claim usability.is_usable(case.dispute, case.documents, document)
      == (belongs
        and is_flawless(document, case.dispute, facts)
        and (has_link or not belonging.needs_link(payment, document))) by {
    unfold usability.is_usable(case.dispute, case.documents, document)
  }

  addresses_are_exact(case, direct, false, document)
  prove addresses.is_allowed(facts.addresses, document)
    == (addresses.is_allowed(at_first.addresses, document)
      and (has_link or addresses.is_allowed(direct, document)))
}
