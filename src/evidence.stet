// Chooses the documents to send, and says what each one is for.
import ./amounts
import ./defenses
import ./matching
import ./reasons { Requirement }
import ./records { Dispute, Document }

// Whatever its rules list, every reason also requires proof of any refund that's claimed, and a
// `link` from the payment to any order number that other evidence goes by.
pub type Purpose = requirement(Requirement) | refund | link

pub data Exhibit { document: Document, purposes: List<Purpose> }

// Returns documents that justify the same amounts as all of `usable`, with none to spare.
pub fn select(dispute: Dispute, usable: [Document], requires: [Requirement]) -> List<Exhibit> {
  claim every exhibit in result {
    usable.has(exhibit.document)
      and not exhibit.purposes.is_empty()
      and every purpose in exhibit.purposes { serves(dispute, exhibit.document, requires, purpose) }
  }

  claim amounts.counted_refunds(dispute, result.map(exhibit => exhibit.document))
    == amounts.counted_refunds(dispute, usable)

  kept = prune(dispute, usable, requires)
  with_link = kept.any(document => matching.needs_link(dispute.payment, document))
  kept
    .map(document => Exhibit {
      document,
      purposes: purposes(dispute, document, requires, with_link),
    })
    .filter(exhibit => not exhibit.purposes.is_empty())
}

// Whether the purpose is one that the defense has, and the document is good for it.
pub spec fn serves(
  dispute: Dispute,
  document: Document,
  requires: [Requirement],
  purpose: Purpose,
) -> Bool {
  match purpose {
    :requirement(needed) => requires.has(needed) and defenses.supports(dispute, document, needed)
    :refund => document.details is :refund(_)
    :link => matching.names_both(dispute.payment, document)
  }
}

fn purposes(
  dispute: Dispute,
  document: Document,
  requires: [Requirement],
  with_link: Bool,
) -> List<Purpose> {
  claim every purpose in result { serves(dispute, document, requires, purpose) }
  claim if document.details is :refund(_) { not result.is_empty() }

  var found = List<Purpose>()
  for needed in requires {
    if defenses.supports(dispute, document, needed) { _ = found.push_unique(:requirement(needed)) }
  }

  if document.details is :refund(_) { found.push(:refund) }
  if with_link and matching.is_link(dispute.payment, document) { found.push(:link) }
  found
}

// Tries leaving out each document, and puts it back if the rest won't do.
fn prune(dispute: Dispute, usable: [Document], requires: [Requirement]) -> List<Document> {
  claim every document in result { usable.has(document) }
  claim amounts.counted_refunds(dispute, result) == amounts.counted_refunds(dispute, usable)

  // The last are tried first. Those that need a link have to be, so that no link is kept for a
  // document that's then dropped. After them, the least useful go first.
  var kept = usable.sorted_by(
    document => (
      matching.needs_link(dispute.payment, document),
      -purposes(dispute, document, requires, true).size,
    )
  )

  target = defenses.assess(dispute, kept, requires)
  for at in reverse 0..usable.size {
    document = kept.remove(at)
    if not is_linked(dispute, kept) or defenses.assess(dispute, kept, requires) != target {
      kept.insert(at, document)
    }
  }

  kept
}

fn is_linked(dispute: Dispute, documents: [Document]) -> Bool {
  not documents.any(document => matching.needs_link(dispute.payment, document))
    or documents.any(document => matching.is_link(dispute.payment, document))
}
