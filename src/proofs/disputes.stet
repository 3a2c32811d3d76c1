// Why `judge` keeps its promises, from what its steps claim and from what's known of the usable
// documents: their order record, refunds, links and readings.
part of disputes

// What `judge` has in hand when it's done, as far as `promises_follow` needs it.
spec fn is_worked_out(case: Case, goal: Goal, verdict: Verdict) -> Bool {
  payment = case.dispute.payment
  usable = usability.usable(case.dispute, case.documents)
  promises.has_distinct_ids(case.documents)
    and promises.has_one_record(payment, case.documents)
    and is_goal_for(case, goal)
    and goal.split == verdict.split
    and goal.requires == (verdict.defense?.requires else [])
    and is_list_for(goal, usable, evidence.documents_of(verdict.evidence))
    and promises.tests_each_defense(case, goal, verdict)
    and is_strongest(verdict.findings, verdict.defense)
    and (every finding in verdict.findings { rests_on(case.dispute, usable, finding) })
    and every exhibit in verdict.evidence {
      every purpose in exhibit.purposes { evidence.serves(goal, exhibit.document, purpose) }
    }
}

spec fn is_goal_for(case: Case, goal: Goal) -> Bool {
  payment = case.dispute.payment
  goal.dispute == case.dispute
    and sales.is_sale_of(payment, usability.usable(case.dispute, case.documents), goal.sale)
    and every one: Document {
      goal.links.is_link(payment, one) == belonging.is_link(payment, case.documents, one)
    }
}

spec fn is_list_for(goal: Goal, usable: [Document], list: [Document]) -> Bool {
  sufficiency.is_drawn_from(list, usable)
    and sufficiency.stand_alone(goal, list)
    and sufficiency.gives_split(goal, usable)
    and sufficiency.gives_split(goal, list)
    and every one in list {
      usable.has(one) and (not goal.is_other_refund(one) or sufficiency.names_record(list))
    }
}

// The promises that take steps to prove, and what the others need to know.
proof fn promises_follow(case: Case, goal: Goal, verdict: Verdict) {
  spec dispute = case.dispute
  spec list = evidence.documents_of(verdict.evidence)

  require is_worked_out(case, goal, verdict)

  claim promises.is_backed(dispute, goal, verdict)
  claim promises.can_be_checked(case, verdict)
  claim promises.never_pays_twice(case, goal, verdict.split)
  claim promises.defends_only_its_share(case, goal, verdict)
  claim promises.counts_only_its_refunds(case, goal, verdict.split)
  claim if promises.goes_by_reading(case, verdict) { promises.blames_issuer_fairly(case, verdict) }
  claim promises.chooses_strongest(verdict)
  claim if verdict.evidence.any(exhibit => exhibit.purposes.has(:other_refund)) {
    verdict.evidence.any(exhibit => exhibit.document.details is :order(_))
  }

  claim go_by_one_order(case)
  claim have_one_reading(case)

  // A document that was listed twice would have been given twice, and refused for its id.
  prove every document: Document { case.documents.count_of(document) <= 1 }

  list_leaves_room(case, goal, list)
  refunds_are_this_payments(dispute, goal.sale, case.documents)
  links_agree(case)
  list_is_tied(case, goal, list)
  chosen_gives_split(case, goal, verdict)
  blame_has_slip(case, goal, verdict)
}

proof fn list_leaves_room(case: Case, goal: Goal, list: [Document]) {
  spec dispute = case.dispute
  spec usable = usability.usable(dispute, case.documents)

  require promises.has_one_record(dispute.payment, case.documents), is_goal_for(case, goal)
  require sufficiency.gives_split(goal, list)

  claim every record in usable {
    if record.details is :order(whole) and goal.split.contested > 0 {
      promises.leaves_room(dispute, goal.sale, whole, list, goal.requires, goal.split.contested)
    }
  } by {
    record_gives_sale(dispute, case.documents, record)
    if record.details is :order(whole) {
      backing_leaves_room(
        dispute,
        goal.sale,
        whole,
        list,
        goal.requires,
        goal.split.contested,
        goal.split.contested + amounts.paid_for_goods(dispute.payment, goal.sale, list),
      )
    }
  }
}

proof fn chosen_gives_split(case: Case, goal: Goal, verdict: Verdict) {
  spec usable = usability.usable(case.dispute, case.documents)

  require is_worked_out(case, goal, verdict)

  claim promises.chooses_strongest(verdict)

  prove every other: Split {
    if backing.is_best(case.dispute, goal.sale, usable, goal.requires, other) {
      other == goal.split
    }
  }

  prove every finding in verdict.findings {
    if verdict.defense == finding.defense { finding.contested == goal.split.contested }
  }
}

// Whatever calls the issuer liable rests on a usable terminal record.
proof fn blame_has_slip(case: Case, goal: Goal, verdict: Verdict) {
  spec usable = usability.usable(case.dispute, case.documents)
  spec has_liable_slip = any one in usable { backing.meets(case.dispute, one, :issuer_liable) }

  require is_worked_out(case, goal, verdict), have_one_reading(case)

  claim if promises.goes_by_reading(case, verdict) { promises.blames_issuer_fairly(case, verdict) }

  prove every exhibit in verdict.evidence {
    if exhibit.purposes.has(:requirement(:issuer_liable)) { has_liable_slip }
  }

  prove every finding in verdict.findings {
    if finding.defense.requires.has(:issuer_liable)
        and (finding.contested > 0 or not finding.unmet.has(:issuer_liable)) {
      has_liable_slip
    }
  }
}

// The usable documents go by one order between them, so any link among them serves for all.
spec fn go_by_one_order(case: Case) -> Bool {
  usable = usability.usable(case.dispute, case.documents)
  every link in usable {
    every other in usable {
      if belonging.is_link(case.dispute.payment, case.documents, link)
          and belonging.needs_link(case.dispute.payment, other)
          and other.purchase.order is not none {
        link.purchase.order == other.purchase.order
      }
    }
  }
}

proof fn links_agree(case: Case) { claim go_by_one_order(case) }

proof fn list_is_tied(case: Case, goal: Goal, list: [Document]) {
  spec payment = case.dispute.payment

  require promises.has_one_record(payment, case.documents),
    is_goal_for(case, goal),
    go_by_one_order(case)
  require is_list_for(goal, usability.usable(case.dispute, case.documents), list)

  claim every one in list { belonging.is_tied(payment, case.documents, list, one) }

  // A refund that goes by no order is another payment's, so the order record is its link.
  prove every one in list {
    if belonging.needs_link(payment, one) and one.purchase.order is none {
      amounts.is_other_refund(payment, goal.sale, one) and sufficiency.names_record(list)
    }
  } by {
    orderless_refund_is_anothers(case.dispute, goal.sale, case.documents, one)
  }
}

proof fn usable_record_is_trusted(dispute: Dispute, documents: [Document], record: Document) {
  spec payment = dispute.payment

  require promises.has_one_record(payment, documents)

  claim if record.details is :order(_) and usability.usable(dispute, documents).has(record) {
    belonging.trusted_record(payment, documents) == record
      and belonging.is_fitting_record(payment, record)
  }

  if record.details is :order(_) and usability.usable(dispute, documents).has(record) {
    prove belonging.belongs(dispute, documents, record)
      and belonging.is_fitting_record(payment, record)
    prove belonging.fitting_record(payment, documents) is not none
  }
}

proof fn record_gives_sale(dispute: Dispute, documents: [Document], record: Document) {
  spec usable = usability.usable(dispute, documents)

  require promises.has_one_record(dispute.payment, documents), usable.has(record)

  claim if record.details is :order(_) {
    usable.first_where(one => one.details is :order(_)) == record
  }

  if usable.first_where(one => one.details is :order(_)) is some(first) {
    usable_record_is_trusted(dispute, documents, first)
  }
}

proof fn backing_leaves_room(
  dispute: Dispute,
  sale: Sale,
  whole: OrderRecord,
  list: [Document],
  requires: [Requirement],
  contested: Int,
  backed: Int,
) {
  claim if 0 < contested <= backed
      and backing.defends(dispute, sale, list, requires, backed)
      and sale.total == whole.total
      and sale.has_other_payments == (whole.payments.size >= 2)
      and sale.others == sales.paid_by_others(dispute.payment, whole) {
    promises.leaves_room(dispute, sale, whole, list, requires, contested)
  }
}

proof fn refunds_are_this_payments(dispute: Dispute, sale: Sale, documents: [Document]) {
  spec payment = dispute.payment
  spec usable = usability.usable(dispute, documents)

  require promises.has_one_record(payment, documents)
  require sale.has_other_payments
    == (usable.first_where(one => one.details is :order(_))?.details is some(:order(whole))
      and whole.payments.size >= 2)

  claim amounts.paid_back(payment, sale, usable)
    <= promises.surely_paid_back(payment, documents, usable)
  claim every refund in usable {
    if refund.details is :refund(_) {
      amounts.is_anothers(payment, sale, refund)
        == not promises.is_only_payment(payment, documents, usable, refund)
    }
  }

  usability.trusted_record_is_usable(dispute, documents)
  prove every record in usable {
    if record.details is :order(whole) {
      belonging.trusted_record(payment, documents) == record
        and belonging.is_fitting_record(payment, record)
        and sale.has_other_payments == (whole.payments.size >= 2)
    }
  } by {
    usable_record_is_trusted(dispute, documents, record)
  }

  prove every refund in usable {
    if refund.details is :refund(_)
        and refund.purchase.transaction is some(number)
        and number != payment.transaction {
      belonging.has_own_number(payment, documents, refund) == not sale.has_other_payments
    }
  } by {
    belonging.other_number_is_listed_or_own(dispute, documents, refund)
  }

  prove every refund in usable {
    every record in usable {
      if refund.details is :refund(_)
          and (refund.purchase.transaction is none
            or belonging.has_own_number(payment, documents, refund))
          and record.details is :order(whole) {
        whole.payments.size == 1
      }
    }
  }
}

spec fn have_one_reading(case: Case) -> Bool {
  payment = case.dispute.payment
  usable = usability.usable(case.dispute, case.documents)
  every one in usable {
    if one.details is :terminal(record) {
      case.documents.has(one)
        and usability.approved_reading(payment, one) == record.reading
        and usability.is_undisputed(payment, case.documents, record.reading)
        and every other in usable {
          if other.details is :terminal(again) { again.reading == record.reading }
        }
    }
  }
}

proof fn orderless_refund_is_anothers(
  dispute: Dispute,
  sale: Sale,
  documents: [Document],
  one: Document,
) {
  spec usable = usability.usable(dispute, documents)

  require promises.has_one_record(dispute.payment, documents)
  require sale.has_other_payments
    == (usable.first_where(other => other.details is :order(_))?.details is some(:order(whole))
      and whole.payments.size >= 2)

  claim if usable.has(one)
      and belonging.needs_link(dispute.payment, one)
      and one.purchase.order is none {
    amounts.is_other_refund(dispute.payment, sale, one)
  }

  refunds_are_this_payments(dispute, sale, documents)
}
