// Chooses the documents to send, and says what each one is for.
part proofs/evidence

import ./addresses
import ./amounts { Split }
import ./backing
import ./belonging
import ./defenses
import ./matching { Links }
import ./reasons { Defense, Requirement }
import ./records { Case, Dispute, Document }
import ./sales { Sale }
import ./screening
import ./usability

// Whatever its rules list, every reason also requires proof of any refund that's claimed, be it
// this payment's or an `other_refund` of its order, a `link` from the payment to any order number
// that other evidence goes by, and a receipt with a parcel's `address` if another receipt would put
// it in doubt. Likewise, another payment's parcel may have to go with that payment's receipt.
pub type Purpose = requirement(Requirement) | refund | other_refund | link | address

pub data Exhibit { document: Document, purposes: List<Purpose> }

// What a list has to do: give this split, under a defense that requires these things.
pub data Goal {
  dispute: Dispute,
  sale: Sale,
  links: Links,
  requires: List<Requirement>,
  split: Split,
}

// The goal is the best that all the usable documents do under the defense.
pub fn Goal.of(
  take dispute: Dispute,
  take sale: Sale,
  take links: Links,
  usable: [Document],
  take requires: List<Requirement>,
) -> Goal {
  split = defenses.assess(dispute, sale, usable, requires)
  Goal { dispute, sale, links, requires, split }
}

// Returns documents that meet the goal, with none to spare. `all_defenses` are the reason's.
pub fn select(goal: Goal, usable: [Document], all_defenses: [Defense]) -> List<Exhibit> {
  proved require stand_alone(goal, usable) and records_link(goal, usable)
  proved require if goal.sale.has_other_payments { names_record(usable) }
  proved require gives_split(goal, usable)

  claim every exhibit in result {
    usable.has(exhibit.document)
      and not exhibit.purposes.is_empty()
      and every purpose in exhibit.purposes { serves(goal, exhibit.document, purpose) }
  }

  claim is_drawn_from(documents_of(result), usable)
  claim stand_alone(goal, documents_of(result))
  claim is_enough(goal, usable, documents_of(result))

  // The order record comes first, as the only link.
  claim every record in result {
    if record.document.details is :order(_) {
      result[0].document.details is :order(_) and every exhibit in result {
        exhibit.purposes.has(:link) == (exhibit.document.details is :order(_))
      }
    }
  }

  claim if result.any(exhibit => exhibit.purposes.has(:other_refund)) {
    names_record(documents_of(result))
  }

  claim every one in documents_of(result) {
    if amounts.is_other_refund(goal.dispute.payment, goal.sale, one) {
      names_record(documents_of(result))
    }
  }

  // Any other link, or an address, is listed only for a listed document that needs it.
  claim every exhibit in result {
    if exhibit.purposes.has(:link) and exhibit.document.details is not :order(_) {
      result.any(other => belonging.needs_link(goal.dispute.payment, other.document))
    }
  }

  claim every at in 0..result.size {
    if result[at].purposes == [:link] and result[at].document.details is not :order(_) {
      is_only_link(goal, documents_of(result), at)
    }
  }

  claim every exhibit in result {
    if exhibit.purposes.has(:address) {
      result.any(other => addresses.went_to(other.document, exhibit.document))
    }
  }

  ranked = rank(goal, usable)
  proof backing.order_is_ignored(goal.dispute, goal.sale, ranked, usable, goal.requires, goal.split)

  var kept = prune(goal, ranked), doors = Set<Text>()
  if not addresses.agree(kept) {
    kept = prune_with_addresses(goal, ranked, false)
    doors = doors_of(kept)
  }

  // Without its parcels, another payment's receipt may seem to await this payment's goods.
  if goal.sale.has_other_payments
      and defenses.assess(
        goal.dispute,
        Sale.of(goal.dispute.payment, kept),
        kept,
        goal.requires,
      ).contested < goal.split.contested {
    kept = prune_with_addresses(goal, ranked, true)
    doors = doors_of(kept)
  }

  // What can't be spared has a purpose: it bears on the amounts, or gives an address or the link.
  prove every at in 0..kept.size {
    is_needed(goal, kept, at) or vouches(kept[at], doors) or is_others_parcel(goal, kept[at])
  } by {
    if not is_needed(goal, kept, at) and not is_others_parcel(goal, kept[at]) {
      prove not addresses.are_consistent(kept.without(at))
      prove any parcel in kept { addresses.went_to(parcel, kept[at]) }
    }
  }

  prove every at in 0..kept.size {
    has_own_purpose(goal, kept[at], doors)
      or (not names_record(kept) and is_only_link(goal, kept, at))
  } by {
    needed_has_purpose(goal, kept, at)
  }

  prove every receipt in kept {
    if vouches(receipt, doors) {
      any parcel in kept { addresses.went_to(parcel, receipt) }
    }
  }

  spec pruned = kept
  kept = settle_record(goal, kept, usable, all_defenses)
  prove every document in kept { usable.has(document) }

  prove every receipt in kept {
    if vouches(receipt, doors) {
      any parcel in kept { addresses.went_to(parcel, receipt) }
    }
  }

  prove names_record(pruned) == names_record(usable)
  exhibits = label(goal, kept, doors)
  prove is_enough(goal, usable, documents_of(exhibits))

  exhibits
}

// Says what each document is for.
fn label(goal: Goal, kept: [Document], doors: Set<Text>) -> List<Exhibit> {
  proved require records_link(goal, kept)
  proved require every at in 0..kept.size {
    has_own_purpose(goal, kept[at], doors)
      or (not names_record(kept) and is_only_link(goal, kept, at))
  }

  claim documents_of(result) == kept
  claim every exhibit in result {
    not exhibit.purposes.is_empty()
      and every purpose in exhibit.purposes { serves(goal, exhibit.document, purpose) }
  }

  claim every exhibit in result {
    exhibit.purposes.has(:link)
      == if names_record(kept) {
        exhibit.document.details is :order(_)
      } else {
        goal.links.is_link(goal.dispute.payment, exhibit.document)
          and kept.any(other => belonging.needs_link(goal.dispute.payment, other))
      }
  }

  claim every at in 0..result.size {
    if result[at].purposes == [:link] and result[at].document.details is not :order(_) {
      is_only_link(goal, kept, at)
    }
  }

  claim every exhibit in result {
    exhibit.purposes.has(:address) == vouches(exhibit.document, doors)
  }

  has_record = kept.any(document => is_record(document))
  needs_link = kept.any(document => matching.needs_link(goal.dispute.payment, document))
  exhibits = kept.map(document => {
    with_link = if has_record { is_record(document) } else { needs_link }
    Exhibit { document, purposes: purposes(goal, document, with_link, doors) }
  })

  exhibits
}

fn is_record(document: Document) -> Bool { document.details is :order(_) }

// Leaves the order record out if the rest will do without it, and otherwise puts it first.
fn settle_record(
  goal: Goal,
  take pruned: List<Document>,
  usable: [Document],
  all_defenses: [Defense],
) -> List<Document> {
  proved require is_lean(goal, pruned) and records_link(goal, pruned)
  claim is_lean(goal, result)
  claim is_drawn_from(result, pruned)
  claim every document in result { pruned.has(document) }
  claim every document in pruned { result.has(document) or document.details is :order(_) }
  claim if names_record(result) { result[0].details is :order(_) }
  claim if not names_record(pruned) { result == pruned }
  claim if names_record(pruned) and not names_record(result) {
    holds_alone(goal, result) and every one in result {
      not amounts.is_other_refund(goal.dispute.payment, goal.sale, one)
    }
  }

  at = pruned.find_where(document => is_record(document)) else return pruned
  var rest = copy pruned
  _ = rest.remove(at)

  // Without the record, another payment's refund could pass for one with a number of its own.
  if not rest.any(
    one => is_record(one) or amounts.is_other_refund(goal.dispute.payment, goal.sale, one)
  )
      and is_linked(goal, rest)
      and gives(goal, rest)
      and is_judged_alike(goal, rest, all_defenses) {
    proof stays_lean(goal, pruned, at)
    return rest
  }

  sorted = in_case_order(pruned, usable)
  proof lean_in_any_order(goal, pruned, sorted)
  sorted
}

// Whether the documents, as a case of their own, would all be used and give the same amounts.
fn is_judged_alike(goal: Goal, documents: [Document], all_defenses: [Defense]) -> Bool {
  claim if result and not names_record(documents) { holds_alone(goal, documents) }

  alone = Sale.of(goal.dispute.payment, documents)
  screening.screen(Case { dispute: goal.dispute, documents: copy documents }).set_aside.is_empty()
    and defenses.assess(goal.dispute, alone, documents, goal.requires) == goal.split
    and all_defenses.all(
      other => defenses.assess(goal.dispute, alone, documents, other.requires).contested
        <= goal.split.contested
    )
}

// The order record goes first.
fn in_case_order(chosen: [Document], usable: [Document]) -> List<Document> {
  claim is_permutation(result, chosen)
  claim if names_record(chosen) { result[0].details is :order(_) }

  var places = Map<Text, Int>()
  for at, document in usable { places[document.id] = at }
  chosen.sorted_by(
    document => (
      not is_record(document),
      places.get(document.id) else panic("it was chosen from those"),
    )
  )
}

pub spec fn documents_of(exhibits: [Exhibit]) -> [Document] {
  exhibits.map(exhibit => exhibit.document)
}

// Whether the list gives the split that all the usable documents do, with none to spare.
pub spec fn is_enough(goal: Goal, usable: [Document], list: [Document]) -> Bool {
  gives_split(goal, usable)
    and gives_split(goal, list)
    and has_no_spare(goal, list)
    and (not names_record(usable) or names_record(list) or holds_alone(goal, list))
}

pub spec fn gives_split(goal: Goal, documents: [Document]) -> Bool {
  backing.is_best(goal.dispute, goal.sale, documents, goal.requires, goal.split)
}

spec fn justifies(goal: Goal, documents: [Document]) -> Bool {
  backing.justifies(goal.dispute, goal.sale, documents, goal.requires, goal.split)
}

pub spec fn names_record(documents: [Document]) -> Bool {
  any document in documents { document.details is :order(_) }
}

pub spec fn records_link(goal: Goal, documents: [Document]) -> Bool {
  every record in documents {
    if record.details is :order(_) { goal.links.is_link(goal.dispute.payment, record) }
  }
}

// Whether the documents, as a case with no order record, are all usable and give this split.
pub spec fn holds_alone(goal: Goal, documents: [Document]) -> Bool {
  alone = Sale { total: goal.dispute.payment.amount, others: 0, has_other_payments: false }
  usability.unusable_ids(goal.dispute, documents).is_empty()
    and backing.is_best(goal.dispute, alone, documents, goal.requires, goal.split)
}

// Whether no document is among the chosen more often than it was given.
spec fn is_drawn_from(chosen: [Document], given: [Document]) -> Bool {
  every document: Document { chosen.count_of(document) <= given.count_of(document) }
}

// Whether the documents have the link and the addresses that they need.
pub spec fn stand_alone(goal: Goal, documents: [Document]) -> Bool {
  has_link(goal, documents) and addresses.are_consistent(documents)
}

pub spec fn has_link(goal: Goal, documents: [Document]) -> Bool {
  documents.all(document => not belonging.needs_link(goal.dispute.payment, document))
    or documents.any(document => goal.links.is_link(goal.dispute.payment, document))
}

// Whether another of the documents needs a link, and this is the only one.
pub spec fn is_only_link(goal: Goal, documents: [Document], at: Int) -> Bool {
  0 <= at < documents.size
    and goal.links.is_link(goal.dispute.payment, documents[at])
    and not has_link(goal, documents.without(at))
}

// Whether the rest would lack a link or an address, or justify less, without any one document but
// the order record.
pub spec fn has_no_spare(goal: Goal, documents: [Document]) -> Bool {
  every at in 0..documents.size { is_vital(goal, documents, at) }
}

// Whether the document is needed, gives an address that a parcel needs, or goes with its receipt.
spec fn is_vital(goal: Goal, documents: [Document], at: Int) -> Bool {
  0 <= at < documents.size
    and (is_needed(goal, documents, at)
      or not addresses.are_consistent(documents.without(at))
      or goes_with_receipt(goal, documents, documents[at]))
}

// Whether the document is another payment's parcel, and that payment has a receipt among these.
spec fn goes_with_receipt(goal: Goal, documents: [Document], parcel: Document) -> Bool {
  is_others_parcel(goal, parcel) and any receipt in documents {
    receipt.details is :receipt(_) and receipt.purchase.transaction == parcel.purchase.transaction
  }
}

// Whether the defense rests on a delivery, and the document delivered another payment's goods.
fn is_others_parcel(goal: Goal, document: Document) -> Bool {
  claim result
    == (backing.meets(goal.dispute, document, :delivered)
      and amounts.is_anothers(goal.dispute.payment, goal.sale, document)
      and (goal.requires.has(:delivered) or goal.requires.has(:signed_delivery)))

  goal.sale.has_other_payments
    and document.purchase.transaction is some(number)
    and number != goal.dispute.payment.transaction
    and defenses.shows(goal.dispute, document, :delivered)
    and goal.requires.any(needed => needed is :delivered | :signed_delivery)
}

// Whether the document is needed for the amounts, or as the link. Pruning takes the order record to
// be needed, and leaves it to `select` to try the list without it.
spec fn is_needed(goal: Goal, documents: [Document], at: Int) -> Bool {
  0 <= at < documents.size
    and (documents[at].details is :order(_)
      or not has_link(goal, documents.without(at))
      or not justifies(goal, documents.without(at)))
}

// Whether the purpose is one that the defense has, and the document is good for it.
pub spec fn serves(goal: Goal, document: Document, purpose: Purpose) -> Bool {
  match purpose {
    :requirement(needed) => (goal.requires.has(needed)
        and backing.bears_on(goal.dispute, document, needed))
      or (needed == :delivered and is_others_parcel(goal, document))
    :refund => document.details is :refund(_)
      and not amounts.is_anothers(goal.dispute.payment, goal.sale, document)
    :other_refund => document.details is :refund(_)
      and amounts.is_anothers(goal.dispute.payment, goal.sale, document)
    :link => goal.links.is_link(goal.dispute.payment, document)
    :address => document.details is :receipt(receipt) and receipt.ship_to is not none
  }
}

fn doors_of(documents: [Document]) -> Set<Text> {
  claim every door: Text {
    result.has(door) == any parcel in documents { addresses.on_parcel(parcel) == door }
  }

  Set.of(documents.filter_map(document => addresses.on_parcel(document)))
}

// `doors` has the parcels' addresses, if receipts have to account for them.
fn purposes(goal: Goal, document: Document, with_link: Bool, doors: Set<Text>) -> List<Purpose> {
  claim every purpose in result { serves(goal, document, purpose) }
  claim result.has(:link) == (with_link and goal.links.is_link(goal.dispute.payment, document))
  claim result.has(:address) == vouches(document, doors)
  claim if is_others_parcel(goal, document) { not result.is_empty() }
  claim (result.has(:refund) or result.has(:other_refund)) == (document.details is :refund(_))
  claim every needed in goal.requires {
    result.has(:requirement(needed)) == backing.bears_on(goal.dispute, document, needed)
  }

  var found = List<Purpose>()
  for needed in goal.requires {
    if defenses.supports(goal.dispute, document, needed) {
      _ = found.push_unique(:requirement(needed))
    }
  }

  // It needn't be signed for to show that the signed parcels weren't for that payment.
  if found.is_empty() and is_others_parcel(goal, document) { found.push(:requirement(:delivered)) }

  if document.details is :refund(_) {
    found.push(
      if amounts.is_other_refund(goal.dispute.payment, goal.sale, document) {
        :other_refund
      } else {
        :refund
      }
    )
  }

  if with_link and goal.links.is_link(goal.dispute.payment, document) { found.push(:link) }
  if addresses.on_receipt(document) is some(address) and doors.has(address) { found.push(:address) }
  found
}

// The last are the first to be left out. Those that need a link have to be, so that no link is kept
// for a document that's then dropped. Another payment's refund is exempt, as its link is the order
// record, which pruning always keeps. After them, the least useful go first.
fn rank(goal: Goal, usable: [Document]) -> List<Document> {
  proved require records_link(goal, usable)
  proved require if goal.sale.has_other_payments { names_record(usable) }
  claim is_permutation(result, usable)
  claim are_ranked(goal, result)

  usable.sorted_by(
    document => (
      matching.needs_link(goal.dispute.payment, document)
        and not amounts.is_other_refund(goal.dispute.payment, goal.sale, document),
      -purposes(goal, document, true, Set()).size,
    )
  )
}

// Tries leaving out each document, and puts it back if the rest won't do.
fn prune(goal: Goal, ranked: [Document]) -> List<Document> {
  proved require gives_split(goal, ranked)
  proved require has_link(goal, ranked) and are_ranked(goal, ranked)
  claim every document in result { ranked.has(document) }
  claim is_drawn_from(result, ranked)
  claim gives_split(goal, result) and has_link(goal, result)
  claim names_record(result) == names_record(ranked)
  claim every at in 0..result.size { is_needed(goal, result, at) }

  var kept = copy ranked
  for at in reverse 0..ranked.size {
    // What's kept always gives the target, and those that were tried can't be spared.
    invariant gives_split(goal, kept) and has_link(goal, kept)
    invariant every tried in at..kept.size { is_needed(goal, kept, tried) }

    if is_record(kept[at]) { continue }
    spec before = kept
    document = kept.remove(at)
    if not is_linked(goal, kept) or not gives(goal, kept) {
      proof backing.stays_best(goal.dispute, goal.sale, before, at, goal.requires, goal.split)
      kept.insert(at, document)
      prove kept == before
    } else {
      prove every tried in at..kept.size { is_needed(goal, kept, tried) } by {
        stays_needed(goal, before, at, tried + 1)
      }
    }
  }

  kept
}

// For the rare case in which `prune` keeps a parcel, and only receipts for other addresses. Here
// leaving out one document can free another that was already tried, so it takes several passes.
// With `keeps_parcels`, another payment's parcels stay for as long as one of its receipts does.
fn prune_with_addresses(goal: Goal, ranked: [Document], keeps_parcels: Bool) -> List<Document> {
  proved require gives_split(goal, ranked) and stand_alone(goal, ranked)
  claim every document in result { ranked.has(document) }
  claim is_drawn_from(result, ranked)
  claim gives_split(goal, result) and stand_alone(goal, result)
  claim has_no_spare(goal, result)
  claim names_record(result) == names_record(ranked)

  var kept = copy ranked
  loop {
    size_before = kept.size
    for at in reverse 0..size_before {
      invariant kept.size <= size_before and every document in kept { ranked.has(document) }
      invariant gives_split(goal, kept) and stand_alone(goal, kept)
      invariant kept.size < size_before
        or every tried in at..kept.size { is_vital(goal, kept, tried) }

      if at >= kept.size or is_record(kept[at]) { continue }
      if keeps_parcels
          and is_others_parcel(goal, kept[at])
          and kept.any(
            one => one.details is :receipt(_)
              and one.purchase.transaction == kept[at].purchase.transaction
          ) {
        continue
      }

      spec before = kept
      document = kept.remove(at)
      if is_linked(goal, kept)
          and (addresses.on_receipt(document) is none or addresses.agree(kept)) {
        proof backing.stays_best(goal.dispute, goal.sale, before, at, goal.requires, goal.split)
        prove addresses.are_consistent(kept)
        if not gives(goal, kept) {
          kept.insert(at, document)
          prove kept == before
        }

        continue
      }

      // Others rely on this document, but they may be able to go with it. Screened by themselves,
      // they could take an uncertain parcel for their link.
      rest = screening.screen(Case { dispute: goal.dispute, documents: copy kept }).usable
      prove addresses.are_consistent(rest) and rest.size <= kept.size
      if not keeps_parcels
          and rest.any(one => is_record(one)) == kept.any(one => is_record(one))
          and is_linked(goal, rest)
          and gives(goal, rest) {
        kept = rest
      } else {
        kept.insert(at, document)
        prove kept == before
      }
    }

    if kept.size == size_before { return kept }
  }
}

fn gives(goal: Goal, documents: [Document]) -> Bool {
  claim result == gives_split(goal, documents)

  defenses.assess(goal.dispute, goal.sale, documents, goal.requires) == goal.split
}

fn is_linked(goal: Goal, documents: [Document]) -> Bool {
  claim result == has_link(goal, documents)

  not documents.any(document => matching.needs_link(goal.dispute.payment, document))
    or documents.any(document => goal.links.is_link(goal.dispute.payment, document))
}
