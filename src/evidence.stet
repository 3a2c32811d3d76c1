// Chooses the documents to send, and says what each one is for.
import ./addresses
import ./amounts
import ./backing
import ./defenses
import ./matching
import ./reasons { Requirement }
import ./records { Case, Dispute, Document }
import ./screening

// Whatever its rules list, every reason also requires proof of any refund that's claimed, a `link`
// from the payment to any order number that other evidence goes by, and a receipt with a parcel's
// `address` if another receipt would put it in doubt.
pub type Purpose = requirement(Requirement) | refund | link | address

pub data Exhibit { document: Document, purposes: List<Purpose> }

// Returns documents that justify the same amounts as all of `usable`, with none to spare.
pub fn select(dispute: Dispute, usable: [Document], requires: [Requirement]) -> List<Exhibit> {
  claim every exhibit in result {
    usable.has(exhibit.document)
      and not exhibit.purposes.is_empty()
      and every purpose in exhibit.purposes { serves(dispute, exhibit.document, requires, purpose) }
  }

  claim amounts.counted_refunds(dispute, result.map(exhibit => exhibit.document))
    == amounts.counted_refunds(dispute, usable)

  ranked = rank(dispute, usable, requires)
  var kept = prune(dispute, ranked, requires), doors = Set<Text>()
  if not addresses.agree(kept) {
    kept = prune_with_addresses(dispute, ranked, requires)
    doors = Set.of(kept.filter_map(document => addresses.on_parcel(document)))
  }

  prove amounts.counted_refunds(dispute, kept) == amounts.counted_refunds(dispute, usable)
  with_link = kept.any(document => matching.needs_link(dispute.payment, document))
  kept
    .map(document => Exhibit {
      document,
      purposes: purposes(dispute, document, requires, with_link, doors),
    })
    .filter(exhibit => not exhibit.purposes.is_empty())
}

// Whether the purpose is one that the defense has, and the document is good for it.
pub spec fn serves(
  dispute: Dispute,
  document: Document,
  requires: [Requirement],
  purpose: Purpose,
) -> Bool {
  match purpose {
    :requirement(needed) => requires.has(needed) and backing.bears_on(dispute, document, needed)
    :refund => document.details is :refund(_)
    :link => matching.names_both(dispute.payment, document)
    :address => document.details is :receipt(receipt) and receipt.ship_to is not none
  }
}

// `doors` has the parcels' addresses, if receipts have to account for them.
fn purposes(
  dispute: Dispute,
  document: Document,
  requires: [Requirement],
  with_link: Bool,
  doors: Set<Text>,
) -> List<Purpose> {
  claim every purpose in result { serves(dispute, document, requires, purpose) }
  claim if document.details is :refund(_) { not result.is_empty() }

  var found = List<Purpose>()
  for needed in requires {
    if defenses.supports(dispute, document, needed) { _ = found.push_unique(:requirement(needed)) }
  }

  if document.details is :refund(_) { found.push(:refund) }
  if with_link and matching.is_link(dispute.payment, document) { found.push(:link) }
  if addresses.on_receipt(document) is some(address) and doors.has(address) { found.push(:address) }
  found
}

// The last are the first to be left out. Those that need a link have to be, so that no link is kept
// for a document that's then dropped. After them, the least useful go first.
fn rank(dispute: Dispute, usable: [Document], requires: [Requirement]) -> List<Document> {
  claim is_permutation(result, usable)
  claim amounts.counted_refunds(dispute, result) == amounts.counted_refunds(dispute, usable)

  usable.sorted_by(
    document => (
      matching.needs_link(dispute.payment, document),
      -purposes(dispute, document, requires, true, Set()).size,
    )
  )
}

// Tries leaving out each document, and puts it back if the rest won't do.
fn prune(dispute: Dispute, ranked: [Document], requires: [Requirement]) -> List<Document> {
  claim every document in result { ranked.has(document) }
  claim amounts.counted_refunds(dispute, result) == amounts.counted_refunds(dispute, ranked)

  target = defenses.assess(dispute, ranked, requires)
  var kept = copy ranked
  for at in reverse 0..ranked.size {
    document = kept.remove(at)
    if not is_linked(dispute, kept) or defenses.assess(dispute, kept, requires) != target {
      kept.insert(at, document)
    }
  }

  kept
}

// For the rare case in which `prune` keeps a parcel, and only receipts for other addresses. Here
// leaving out one document can free another that was already tried, so it takes several passes.
fn prune_with_addresses(
  dispute: Dispute,
  ranked: [Document],
  requires: [Requirement],
) -> List<Document> {
  claim every document in result { ranked.has(document) }
  claim amounts.counted_refunds(dispute, result) == amounts.counted_refunds(dispute, ranked)

  target = defenses.assess(dispute, ranked, requires)
  var kept = copy ranked
  loop {
    size_before = kept.size
    for at in reverse 0..size_before {
      if at >= kept.size { continue }
      document = kept.remove(at)
      if is_linked(dispute, kept)
          and (addresses.on_receipt(document) is none or addresses.agree(kept)) {
        if defenses.assess(dispute, kept, requires) != target { kept.insert(at, document) }
        continue
      }

      // Others rely on this document, but they may be able to go with it.
      rest = screening.screen(Case { dispute, documents: copy kept }).usable
      if defenses.assess(dispute, rest, requires) == target {
        kept = rest
      } else {
        kept.insert(at, document)
      }
    }

    if kept.size == size_before { return kept }
  }
}

fn is_linked(dispute: Dispute, documents: [Document]) -> Bool {
  not documents.any(document => matching.needs_link(dispute.payment, document))
    or documents.any(document => matching.is_link(dispute.payment, document))
}
