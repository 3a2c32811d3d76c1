// Chooses the documents to send, and says what each one is for.
part proofs/evidence

import ./addresses
import ./amounts { Split }
import ./backing
import ./belonging
import ./defenses
import ./matching { Links }
import ./reasons { Defense, Requirement }
import ./records { Case, Dispute, Document }
import ./sales { Sale }
import ./screening
import ./usability

// Whatever its rules list, every reason also requires proof of any refund that's claimed, be it
// this payment's or an `other_refund` of its order, a `link` from the payment to any order number
// that other evidence goes by, and a receipt with a parcel's `address` if another receipt would put
// it in doubt. Likewise, another payment's parcel may have to go with that payment's receipt.
pub type Purpose = requirement(Requirement) | refund | other_refund | link | address

pub data Exhibit { document: Document, purposes: List<Purpose> }

// Returns documents that justify the same amounts as all of `usable`, with none to spare. `rivals`
// has all of the reason's defenses.
pub fn select(
  dispute: Dispute,
  sale: Sale,
  links: Links,
  usable: [Document],
  requires: [Requirement],
  rivals: [Defense],
) -> List<Exhibit> {
  proved require stand_alone(dispute, links, usable) and records_link(dispute, links, usable)
  proved require if sale.has_other_payments { names_record(usable) }

  claim every exhibit in result {
    usable.has(exhibit.document)
      and not exhibit.purposes.is_empty()
      and every purpose in exhibit.purposes {
        serves(dispute, sale, links, exhibit.document, requires, purpose)
      }
  }

  claim is_drawn_from(documents_of(result), usable)
  claim stand_alone(dispute, links, documents_of(result))
  claim any split: Split {
    is_enough(dispute, sale, links, usable, documents_of(result), requires, split)
  }

  // The order record comes first, as the only link.
  claim every record in result {
    if record.document.details is :order(_) {
      result[0].document.details is :order(_) and every exhibit in result {
        exhibit.purposes.has(:link) == (exhibit.document.details is :order(_))
      }
    }
  }

  claim if result.any(exhibit => exhibit.purposes.has(:other_refund)) {
    names_record(documents_of(result))
  }

  claim every one in documents_of(result) {
    if amounts.is_other_refund(dispute.payment, sale, one) { names_record(documents_of(result)) }
  }

  // Any other link, or an address, is listed only for a listed document that needs it.
  claim every exhibit in result {
    if exhibit.purposes.has(:link) and exhibit.document.details is not :order(_) {
      result.any(other => belonging.needs_link(dispute.payment, other.document))
    }
  }

  claim every at in 0..result.size {
    if result[at].purposes == [:link] and result[at].document.details is not :order(_) {
      is_only_link(dispute, links, documents_of(result), at)
    }
  }

  claim every exhibit in result {
    if exhibit.purposes.has(:address) {
      result.any(other => addresses.went_to(other.document, exhibit.document))
    }
  }

  ranked = rank(dispute, sale, links, usable, requires)
  target = defenses.assess(dispute, sale, ranked, requires)
  proof backing.order_is_ignored(dispute, sale, ranked, usable, requires, target)

  var kept = prune(dispute, sale, links, ranked, requires, target), doors = Set<Text>()
  if not addresses.agree(kept) {
    kept = prune_with_addresses(dispute, sale, links, ranked, requires, target, false)
    doors = doors_of(kept)
  }

  // Without its parcels, another payment's receipt may seem to await this payment's goods.
  if sale.has_other_payments
      and defenses.assess(dispute, Sale.of(dispute.payment, kept), kept, requires).contested
        < target.contested {
    kept = prune_with_addresses(dispute, sale, links, ranked, requires, target, true)
    doors = doors_of(kept)
  }

  // What can't be spared has a purpose: it bears on the amounts, or gives an address or the link.
  prove every at in 0..kept.size {
    is_needed(dispute, sale, links, kept, at, requires, target)
      or vouches(kept[at], doors)
      or is_others_parcel(dispute, sale, kept[at], requires)
  } by {
    if not is_needed(dispute, sale, links, kept, at, requires, target)
        and not is_others_parcel(dispute, sale, kept[at], requires) {
      prove not addresses.are_consistent(kept.without(at))
      prove any parcel in kept { addresses.went_to(parcel, kept[at]) }
    }
  }

  prove every at in 0..kept.size {
    has_own_purpose(dispute, sale, kept[at], requires, doors)
      or (not names_record(kept) and is_only_link(dispute, links, kept, at))
  } by {
    needed_has_purpose(dispute, sale, links, kept, at, requires, target)
  }

  prove every receipt in kept {
    if vouches(receipt, doors) {
      any parcel in kept { addresses.went_to(parcel, receipt) }
    }
  }

  spec pruned = kept
  kept = settle_record(dispute, sale, links, kept, usable, requires, rivals, target)
  prove every document in kept { usable.has(document) }

  prove every receipt in kept {
    if vouches(receipt, doors) {
      any parcel in kept { addresses.went_to(parcel, receipt) }
    }
  }

  prove names_record(pruned) == names_record(usable)
  exhibits = label(dispute, sale, links, kept, requires, doors)
  prove is_enough(dispute, sale, links, usable, documents_of(exhibits), requires, target)

  exhibits
}

// Says what each document is for.
fn label(
  dispute: Dispute,
  sale: Sale,
  links: Links,
  kept: [Document],
  requires: [Requirement],
  doors: Set<Text>,
) -> List<Exhibit> {
  proved require records_link(dispute, links, kept)
  proved require every at in 0..kept.size {
    has_own_purpose(dispute, sale, kept[at], requires, doors)
      or (not names_record(kept) and is_only_link(dispute, links, kept, at))
  }

  claim documents_of(result) == kept
  claim every exhibit in result {
    not exhibit.purposes.is_empty() and every purpose in exhibit.purposes {
      serves(dispute, sale, links, exhibit.document, requires, purpose)
    }
  }

  claim every exhibit in result {
    exhibit.purposes.has(:link)
      == if names_record(kept) {
        exhibit.document.details is :order(_)
      } else {
        links.is_link(dispute.payment, exhibit.document)
          and kept.any(other => belonging.needs_link(dispute.payment, other))
      }
  }

  claim every at in 0..result.size {
    if result[at].purposes == [:link] and result[at].document.details is not :order(_) {
      is_only_link(dispute, links, kept, at)
    }
  }

  claim every exhibit in result {
    exhibit.purposes.has(:address) == vouches(exhibit.document, doors)
  }

  has_record = kept.any(document => is_record(document))
  needs_link = kept.any(document => matching.needs_link(dispute.payment, document))
  exhibits = kept.map(document => {
    with_link = if has_record { is_record(document) } else { needs_link }
    Exhibit {
      document,
      purposes: purposes(dispute, sale, links, document, requires, with_link, doors),
    }
  })

  exhibits
}

fn is_record(document: Document) -> Bool { document.details is :order(_) }

// Leaves the order record out if the rest will do without it, and otherwise puts it first.
fn settle_record(
  dispute: Dispute,
  sale: Sale,
  links: Links,
  take pruned: List<Document>,
  usable: [Document],
  requires: [Requirement],
  rivals: [Defense],
  target: Split,
) -> List<Document> {
  proved require is_lean(dispute, sale, links, pruned, requires, target)
    and records_link(dispute, links, pruned)
  claim is_lean(dispute, sale, links, result, requires, target)
  claim is_drawn_from(result, pruned)
  claim every document in result { pruned.has(document) }
  claim every document in pruned { result.has(document) or document.details is :order(_) }
  claim if names_record(result) { result[0].details is :order(_) }
  claim if not names_record(pruned) { result == pruned }
  claim if names_record(pruned) and not names_record(result) {
    holds_alone(dispute, result, requires, target)
      and every one in result { not amounts.is_other_refund(dispute.payment, sale, one) }
  }

  at = pruned.find_where(document => is_record(document)) else return pruned
  var rest = copy pruned
  _ = rest.remove(at)

  // Without the record, another payment's refund could pass for one with a number of its own.
  if not rest.any(one => is_record(one) or amounts.is_other_refund(dispute.payment, sale, one))
      and is_linked(dispute, links, rest)
      and gives(dispute, sale, rest, requires, target)
      and is_judged_alike(dispute, rest, requires, rivals, target) {
    proof stays_lean(dispute, sale, links, pruned, at, requires, target)
    return rest
  }

  sorted = in_case_order(pruned, usable)
  proof lean_in_any_order(dispute, sale, links, pruned, sorted, requires, target)
  sorted
}

// Whether the documents, as a case of their own, would all be used and give the same amounts.
fn is_judged_alike(
  dispute: Dispute,
  documents: [Document],
  requires: [Requirement],
  rivals: [Defense],
  target: Split,
) -> Bool {
  claim if result and not names_record(documents) {
    holds_alone(dispute, documents, requires, target)
  }

  sale = Sale.of(dispute.payment, documents)
  screening.screen(Case { dispute, documents: copy documents }).set_aside.is_empty()
    and gives(dispute, sale, documents, requires, target)
    and rivals.all(
      rival => defenses.assess(dispute, sale, documents, rival.requires).contested
        <= target.contested
    )
}

// The order record goes first.
fn in_case_order(chosen: [Document], usable: [Document]) -> List<Document> {
  claim is_permutation(result, chosen)
  claim if names_record(chosen) { result[0].details is :order(_) }

  var places = Map<Text, Int>()
  for at, document in usable { places[document.id] = at }
  chosen.sorted_by(
    document => (
      not is_record(document),
      places.get(document.id) else panic("it was chosen from those"),
    )
  )
}

pub spec fn documents_of(exhibits: [Exhibit]) -> [Document] {
  exhibits.map(exhibit => exhibit.document)
}

// Whether the list gives the split that all the usable documents do, with none to spare.
pub spec fn is_enough(
  dispute: Dispute,
  sale: Sale,
  links: Links,
  usable: [Document],
  list: [Document],
  requires: [Requirement],
  split: Split,
) -> Bool {
  backing.is_best(dispute, sale, usable, requires, split)
    and backing.is_best(dispute, sale, list, requires, split)
    and has_no_spare(dispute, sale, links, list, requires, split)
    and (not names_record(usable)
      or names_record(list)
      or holds_alone(dispute, list, requires, split))
}

pub spec fn names_record(documents: [Document]) -> Bool {
  any document in documents { document.details is :order(_) }
}

pub spec fn records_link(dispute: Dispute, links: Links, documents: [Document]) -> Bool {
  every record in documents {
    if record.details is :order(_) { links.is_link(dispute.payment, record) }
  }
}

// Whether the documents, as a case with no order record, are all usable and give this split.
pub spec fn holds_alone(
  dispute: Dispute,
  documents: [Document],
  requires: [Requirement],
  split: Split,
) -> Bool {
  alone = Sale { total: dispute.payment.amount, others: 0, has_other_payments: false }
  usability.unusable_ids(dispute, documents).is_empty()
    and backing.is_best(dispute, alone, documents, requires, split)
}

// Whether no document is among the chosen more often than it was given.
spec fn is_drawn_from(chosen: [Document], given: [Document]) -> Bool {
  every document: Document { chosen.count_of(document) <= given.count_of(document) }
}

// Whether the documents have the link and the addresses that they need.
pub spec fn stand_alone(dispute: Dispute, links: Links, documents: [Document]) -> Bool {
  has_link(dispute, links, documents) and addresses.are_consistent(documents)
}

pub spec fn has_link(dispute: Dispute, links: Links, documents: [Document]) -> Bool {
  documents.all(document => not belonging.needs_link(dispute.payment, document))
    or documents.any(document => links.is_link(dispute.payment, document))
}

// Whether another of the documents needs a link, and this is the only one.
pub spec fn is_only_link(dispute: Dispute, links: Links, documents: [Document], at: Int) -> Bool {
  0 <= at < documents.size
    and links.is_link(dispute.payment, documents[at])
    and not has_link(dispute, links, documents.without(at))
}

// Whether the rest would lack a link or an address, or justify less, without any one document but
// the order record.
pub spec fn has_no_spare(
  dispute: Dispute,
  sale: Sale,
  links: Links,
  documents: [Document],
  requires: [Requirement],
  split: Split,
) -> Bool {
  every at in 0..documents.size {
    is_vital(dispute, sale, links, documents, at, requires, split)
  }
}

// Whether the document is needed, gives an address that a parcel needs, or goes with its receipt.
spec fn is_vital(
  dispute: Dispute,
  sale: Sale,
  links: Links,
  documents: [Document],
  at: Int,
  requires: [Requirement],
  split: Split,
) -> Bool {
  0 <= at < documents.size
    and (is_needed(dispute, sale, links, documents, at, requires, split)
      or not addresses.are_consistent(documents.without(at))
      or goes_with_receipt(dispute, sale, documents, documents[at], requires))
}

// Whether the document is another payment's parcel, and that payment has a receipt among these.
spec fn goes_with_receipt(
  dispute: Dispute,
  sale: Sale,
  documents: [Document],
  parcel: Document,
  requires: [Requirement],
) -> Bool {
  is_others_parcel(dispute, sale, parcel, requires) and any receipt in documents {
    receipt.details is :receipt(_) and receipt.purchase.transaction == parcel.purchase.transaction
  }
}

// Whether the defense rests on a delivery, and the document delivered another payment's goods.
fn is_others_parcel(
  dispute: Dispute,
  sale: Sale,
  document: Document,
  requires: [Requirement],
) -> Bool {
  claim result
    == (backing.meets(dispute, document, :delivered)
      and amounts.is_anothers(dispute.payment, sale, document)
      and (requires.has(:delivered) or requires.has(:signed_delivery)))

  sale.has_other_payments
    and document.purchase.transaction is some(number)
    and number != dispute.payment.transaction
    and defenses.shows(dispute, document, :delivered)
    and requires.any(needed => needed is :delivered | :signed_delivery)
}

// Whether the document is needed for the amounts, or as the link. Pruning takes the order record to
// be needed, and leaves it to `select` to try the list without it.
spec fn is_needed(
  dispute: Dispute,
  sale: Sale,
  links: Links,
  documents: [Document],
  at: Int,
  requires: [Requirement],
  split: Split,
) -> Bool {
  0 <= at < documents.size
    and (documents[at].details is :order(_)
      or not has_link(dispute, links, documents.without(at))
      or not backing.justifies(dispute, sale, documents.without(at), requires, split))
}

// Whether the purpose is one that the defense has, and the document is good for it.
pub spec fn serves(
  dispute: Dispute,
  sale: Sale,
  links: Links,
  document: Document,
  requires: [Requirement],
  purpose: Purpose,
) -> Bool {
  match purpose {
    :requirement(needed) => (requires.has(needed) and backing.bears_on(dispute, document, needed))
      or (needed == :delivered and is_others_parcel(dispute, sale, document, requires))
    :refund =>
      document.details is :refund(_) and not amounts.is_anothers(dispute.payment, sale, document)
    :other_refund =>
      document.details is :refund(_) and amounts.is_anothers(dispute.payment, sale, document)
    :link => links.is_link(dispute.payment, document)
    :address => document.details is :receipt(receipt) and receipt.ship_to is not none
  }
}

fn doors_of(documents: [Document]) -> Set<Text> {
  claim every door: Text {
    result.has(door) == any parcel in documents { addresses.on_parcel(parcel) == door }
  }

  Set.of(documents.filter_map(document => addresses.on_parcel(document)))
}

// `doors` has the parcels' addresses, if receipts have to account for them.
fn purposes(
  dispute: Dispute,
  sale: Sale,
  links: Links,
  document: Document,
  requires: [Requirement],
  with_link: Bool,
  doors: Set<Text>,
) -> List<Purpose> {
  claim every purpose in result { serves(dispute, sale, links, document, requires, purpose) }
  claim result.has(:link) == (with_link and links.is_link(dispute.payment, document))
  claim result.has(:address) == vouches(document, doors)
  claim if is_others_parcel(dispute, sale, document, requires) { not result.is_empty() }
  claim (result.has(:refund) or result.has(:other_refund)) == (document.details is :refund(_))
  claim every needed in requires {
    result.has(:requirement(needed)) == backing.bears_on(dispute, document, needed)
  }

  var found = List<Purpose>()
  for needed in requires {
    if defenses.supports(dispute, document, needed) { _ = found.push_unique(:requirement(needed)) }
  }

  // It needn't be signed for to show that the signed parcels weren't for that payment.
  if found.is_empty() and is_others_parcel(dispute, sale, document, requires) {
    found.push(:requirement(:delivered))
  }

  if document.details is :refund(_) {
    found.push(
      if amounts.is_other_refund(dispute.payment, sale, document) { :other_refund } else { :refund }
    )
  }

  if with_link and links.is_link(dispute.payment, document) { found.push(:link) }
  if addresses.on_receipt(document) is some(address) and doors.has(address) { found.push(:address) }
  found
}

// The last are the first to be left out. Those that need a link have to be, so that no link is kept
// for a document that's then dropped. Another payment's refund is exempt, as its link is the order
// record, which pruning always keeps. After them, the least useful go first.
fn rank(
  dispute: Dispute,
  sale: Sale,
  links: Links,
  usable: [Document],
  requires: [Requirement],
) -> List<Document> {
  proved require records_link(dispute, links, usable)
  proved require if sale.has_other_payments { names_record(usable) }
  claim is_permutation(result, usable)
  claim are_ranked(dispute, links, result)

  usable.sorted_by(
    document => (
      matching.needs_link(dispute.payment, document)
        and not amounts.is_other_refund(dispute.payment, sale, document),
      -purposes(dispute, sale, links, document, requires, true, Set()).size,
    )
  )
}

// Tries leaving out each document, and puts it back if the rest won't do.
fn prune(
  dispute: Dispute,
  sale: Sale,
  links: Links,
  ranked: [Document],
  requires: [Requirement],
  target: Split,
) -> List<Document> {
  proved require backing.is_best(dispute, sale, ranked, requires, target)
  proved require has_link(dispute, links, ranked) and are_ranked(dispute, links, ranked)
  claim every document in result { ranked.has(document) }
  claim is_drawn_from(result, ranked)
  claim backing.is_best(dispute, sale, result, requires, target)
    and has_link(dispute, links, result)
  claim names_record(result) == names_record(ranked)
  claim every at in 0..result.size {
    is_needed(dispute, sale, links, result, at, requires, target)
  }

  var kept = copy ranked
  for at in reverse 0..ranked.size {
    // What's kept always gives the target, and those that were tried can't be spared.
    invariant backing.is_best(dispute, sale, kept, requires, target)
      and has_link(dispute, links, kept)
    invariant every tried in at..kept.size {
      is_needed(dispute, sale, links, kept, tried, requires, target)
    }

    if is_record(kept[at]) { continue }
    spec before = kept
    document = kept.remove(at)
    if not is_linked(dispute, links, kept) or not gives(dispute, sale, kept, requires, target) {
      proof backing.stays_best(dispute, sale, before, at, requires, target)
      kept.insert(at, document)
      prove kept == before
    } else {
      prove every tried in at..kept.size {
        is_needed(dispute, sale, links, kept, tried, requires, target)
      } by {
        stays_needed(dispute, sale, links, before, at, tried + 1, requires, target)
      }
    }
  }

  kept
}

// For the rare case in which `prune` keeps a parcel, and only receipts for other addresses. Here
// leaving out one document can free another that was already tried, so it takes several passes.
// With `keeps_parcels`, another payment's parcels stay for as long as one of its receipts does.
fn prune_with_addresses(
  dispute: Dispute,
  sale: Sale,
  links: Links,
  ranked: [Document],
  requires: [Requirement],
  target: Split,
  keeps_parcels: Bool,
) -> List<Document> {
  proved require backing.is_best(dispute, sale, ranked, requires, target)
    and stand_alone(dispute, links, ranked)
  claim every document in result { ranked.has(document) }
  claim is_drawn_from(result, ranked)
  claim backing.is_best(dispute, sale, result, requires, target)
    and stand_alone(dispute, links, result)
  claim has_no_spare(dispute, sale, links, result, requires, target)
  claim names_record(result) == names_record(ranked)

  var kept = copy ranked
  loop {
    size_before = kept.size
    for at in reverse 0..size_before {
      invariant kept.size <= size_before and every document in kept { ranked.has(document) }
      invariant backing.is_best(dispute, sale, kept, requires, target)
        and stand_alone(dispute, links, kept)
      invariant kept.size < size_before or every tried in at..kept.size {
        is_vital(dispute, sale, links, kept, tried, requires, target)
      }

      if at >= kept.size or is_record(kept[at]) { continue }
      if keeps_parcels
          and is_others_parcel(dispute, sale, kept[at], requires)
          and kept.any(
            one => one.details is :receipt(_)
              and one.purchase.transaction == kept[at].purchase.transaction
          ) {
        continue
      }

      spec before = kept
      document = kept.remove(at)
      if is_linked(dispute, links, kept)
          and (addresses.on_receipt(document) is none or addresses.agree(kept)) {
        proof backing.stays_best(dispute, sale, before, at, requires, target)
        prove addresses.are_consistent(kept)
        if not gives(dispute, sale, kept, requires, target) {
          kept.insert(at, document)
          prove kept == before
        }

        continue
      }

      // Others rely on this document, but they may be able to go with it. Screened by themselves,
      // they could take an uncertain parcel for their link.
      rest = screening.screen(Case { dispute, documents: copy kept }).usable
      prove addresses.are_consistent(rest) and rest.size <= kept.size
      if not keeps_parcels
          and rest.any(one => is_record(one)) == kept.any(one => is_record(one))
          and is_linked(dispute, links, rest)
          and gives(dispute, sale, rest, requires, target) {
        kept = rest
      } else {
        kept.insert(at, document)
        prove kept == before
      }
    }

    if kept.size == size_before { return kept }
  }
}

fn gives(
  dispute: Dispute,
  sale: Sale,
  documents: [Document],
  requires: [Requirement],
  target: Split,
) -> Bool {
  claim result == backing.is_best(dispute, sale, documents, requires, target)

  split = defenses.assess(dispute, sale, documents, requires)
  split == target
}

fn is_linked(dispute: Dispute, links: Links, documents: [Document]) -> Bool {
  claim result == has_link(dispute, links, documents)

  not documents.any(document => matching.needs_link(dispute.payment, document))
    or documents.any(document => links.is_link(dispute.payment, document))
}
