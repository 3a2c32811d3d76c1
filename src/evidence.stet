// Chooses the documents to send, and says what each one is for.
part proofs/evidence

import ./addresses
import ./amounts
import ./backing
import ./belonging
import ./defenses
import ./goals { Goal }
import ./matching
import ./pruning { vouches }
import ./reasons { Defense, Requirement }
import ./records { Case, Document }
import ./sales { Sale }
import ./screening
import ./sufficiency { TheirParcels, names_record }

// Whatever its rules list, every reason also requires proof of any refund that's claimed, be it
// this payment's or an `other_refund` of its order, a `link` from the payment to any order number
// that other evidence goes by, and a receipt with a parcel's `address` if another receipt would put
// it in doubt. Likewise, another payment's parcel may have to go with that payment's receipt.
pub type Purpose = requirement(Requirement) | refund | other_refund | link | address

pub data Exhibit { document: Document, purposes: List<Purpose> }

// Returns documents that meet the goal, with none to spare. `all_defenses` are the reason's.
pub fn select(goal: Goal, usable: [Document], all_defenses: [Defense]) -> List<Exhibit> {
  proved require sufficiency.stand_alone(goal, usable) and sufficiency.records_link(goal, usable)
  proved require if goal.sale.has_other_payments { names_record(usable) }
  proved require sufficiency.gives_split(goal, usable)

  claim every exhibit in result {
    usable.has(exhibit.document)
      and not exhibit.purposes.is_empty()
      and every purpose in exhibit.purposes { serves(goal, exhibit.document, purpose) }
  }

  claim sufficiency.is_drawn_from(documents_of(result), usable)
  claim sufficiency.stand_alone(goal, documents_of(result))
  claim sufficiency.is_enough(goal, usable, documents_of(result))

  // The order record comes first, as the only link.
  claim every record in result {
    if record.document.details is :order(_) {
      result[0].document.details is :order(_) and every exhibit in result {
        exhibit.purposes.has(:link) == (exhibit.document.details is :order(_))
      }
    }
  }

  // Another payment's refund is never listed without it.
  claim every one in documents_of(result) {
    if goal.is_other_refund(one) { names_record(documents_of(result)) }
  }

  // Any other link, or an address, is listed only for a listed document that needs it.
  claim every exhibit in result {
    if exhibit.purposes.has(:link) and exhibit.document.details is not :order(_) {
      result.any(other => belonging.needs_link(goal.dispute.payment, other.document))
    }
  }

  claim every at in 0..result.size {
    if result[at].purposes == [:link] and result[at].document.details is not :order(_) {
      sufficiency.is_only_link(goal, documents_of(result), at)
    }
  }

  claim every exhibit in result {
    if exhibit.purposes.has(:address) {
      result.any(other => addresses.went_to(other.document, exhibit.document))
    }
  }

  ranked = rank(goal, usable)
  proof backing.order_is_ignored(goal.dispute, goal.sale, usable, ranked, goal.requires, goal.split)

  pruned = pruning.prune(goal, ranked)
  spec chosen = pruned.documents

  // What can't be spared has a purpose: it bears on the amounts, or gives an address or the link.
  prove every at in 0..chosen.size {
    has_own_purpose(goal, chosen[at], pruned.doors)
      or (not names_record(chosen) and sufficiency.is_only_link(goal, chosen, at))
  } by {
    needed_has_purpose(goal, chosen, at)
  }

  kept = settle_record(goal, pruned.documents, pruned.theirs, usable, all_defenses)
  prove every document in kept { usable.has(document) }

  prove names_record(chosen) == names_record(usable)
  proof sufficiency.lean_is_enough(goal, usable, kept, pruned.theirs)
  label(goal, kept, pruned.doors)
}

// Says what each document is for.
fn label(goal: Goal, kept: [Document], doors: Set<Text>) -> List<Exhibit> {
  proved require sufficiency.records_link(goal, kept)
  proved require every at in 0..kept.size {
    has_own_purpose(goal, kept[at], doors)
      or (not names_record(kept) and sufficiency.is_only_link(goal, kept, at))
  }

  proved require every receipt in kept {
    if vouches(receipt, doors) {
      any parcel in kept { addresses.went_to(parcel, receipt) }
    }
  }

  claim documents_of(result) == kept
  claim every exhibit in result {
    not exhibit.purposes.is_empty()
      and every purpose in exhibit.purposes { serves(goal, exhibit.document, purpose) }
  }

  claim every exhibit in result {
    exhibit.purposes.has(:link)
      == if names_record(kept) {
        exhibit.document.details is :order(_)
      } else {
        goal.is_link(exhibit.document)
          and kept.any(other => belonging.needs_link(goal.dispute.payment, other))
      }
  }

  claim every at in 0..result.size {
    if result[at].purposes == [:link] and result[at].document.details is not :order(_) {
      sufficiency.is_only_link(goal, kept, at)
    }
  }

  claim every exhibit in result {
    exhibit.purposes.has(:address) == vouches(exhibit.document, doors)
  }

  claim every exhibit in result {
    if exhibit.purposes.has(:address) {
      result.any(other => addresses.went_to(other.document, exhibit.document))
    }
  }

  has_record = kept.any(document => document.is_order_record())
  needs_link = kept.any(document => matching.needs_link(goal.dispute.payment, document))
  exhibits = kept.map(document => {
    with_link = if has_record { document.is_order_record() } else { needs_link }
    Exhibit { document, purposes: purposes(goal, document, with_link, doors) }
  })

  exhibits
}

// Leaves the order record out if the rest will do without it, and otherwise puts it first.
fn settle_record(
  goal: Goal,
  pruned: [Document],
  theirs: TheirParcels,
  usable: [Document],
  all_defenses: [Defense],
) -> List<Document> {
  proved require sufficiency.is_lean(goal, pruned, theirs)
    and sufficiency.records_link(goal, pruned)
  claim sufficiency.is_lean(goal, result, theirs)
  claim sufficiency.is_drawn_from(result, pruned)
  claim every document in result { pruned.has(document) }
  claim every document in pruned { result.has(document) or document.details is :order(_) }
  claim if names_record(result) { result[0].details is :order(_) }
  claim if not names_record(pruned) { result == pruned }
  claim if names_record(pruned) and not names_record(result) {
    sufficiency.holds_alone(goal, result) and every one in result { not goal.is_other_refund(one) }
  }

  at = pruned.find_where(document => document.is_order_record()) else return copy pruned
  var rest = copy pruned
  _ = rest.remove(at)

  // Without the record, another payment's refund could pass for one with a number of its own.
  if not rest.any(one => one.is_order_record() or goal.is_other_refund(one))
      and goal.has_link(rest)
      and goal.gives_split(rest)
      and is_judged_alike(goal, rest, all_defenses) {
    proof sufficiency.stays_lean(goal, pruned, at, theirs)
    return rest
  }

  sorted = in_case_order(pruned, usable)
  proof sufficiency.lean_in_any_order(goal, pruned, sorted, theirs)
  sorted
}

// Whether the documents, as a case of their own, would all be used and give the same amounts.
fn is_judged_alike(goal: Goal, documents: [Document], all_defenses: [Defense]) -> Bool {
  claim if result and not names_record(documents) { sufficiency.holds_alone(goal, documents) }

  alone = Sale.of(goal.dispute.payment, documents)
  screening.screen(Case { dispute: goal.dispute, documents: copy documents }).set_aside.is_empty()
    and defenses.assess(goal.dispute, alone, documents, goal.requires) == goal.split
    and all_defenses.all(
      other => defenses.assess(goal.dispute, alone, documents, other.requires).contested
        <= goal.split.contested
    )
}

// The order record goes first.
fn in_case_order(chosen: [Document], usable: [Document]) -> List<Document> {
  claim is_permutation(result, chosen)
  claim if names_record(chosen) { result[0].details is :order(_) }

  var places = Map<Text, Int>()
  for at, document in usable { places[document.id] = at }
  chosen.sorted_by(
    document => (
      not document.is_order_record(),
      places.get(document.id) else panic("it was chosen from those"),
    )
  )
}

pub spec fn documents_of(exhibits: [Exhibit]) -> [Document] {
  exhibits.map(exhibit => exhibit.document)
}

// Whether the purpose is one that the defense has, and the document is good for it.
pub spec fn serves(goal: Goal, document: Document, purpose: Purpose) -> Bool {
  match purpose {
    :requirement(needed) => (goal.requires.has(needed)
        and backing.bears_on(goal.dispute, document, needed))
      or (needed == :delivered and goal.is_others_parcel(document))
    :refund => document.details is :refund(_)
      and not amounts.is_anothers(goal.dispute.payment, goal.sale, document)
    :other_refund => document.details is :refund(_)
      and amounts.is_anothers(goal.dispute.payment, goal.sale, document)
    :link => goal.is_link(document)
    :address => document.details is :receipt(receipt) and receipt.ship_to is not none
  }
}

// `doors` has the parcels' addresses, if receipts have to account for them.
fn purposes(goal: Goal, document: Document, with_link: Bool, doors: Set<Text>) -> List<Purpose> {
  claim every purpose in result { serves(goal, document, purpose) }
  claim result.has(:link) == (with_link and goal.is_link(document))
  claim result.has(:address) == vouches(document, doors)
  claim if goal.is_others_parcel(document) { not result.is_empty() }
  claim (result.has(:refund) or result.has(:other_refund)) == (document.details is :refund(_))
  claim every needed in goal.requires {
    result.has(:requirement(needed)) == backing.bears_on(goal.dispute, document, needed)
  }

  var found = List<Purpose>()
  for needed in goal.requires {
    if defenses.supports(goal.dispute, document, needed) {
      _ = found.push_unique(:requirement(needed))
    }
  }

  // It needn't be signed for to show that the signed parcels weren't for that payment.
  if found.is_empty() and goal.is_others_parcel(document) { found.push(:requirement(:delivered)) }

  if document.details is :refund(_) {
    found.push(if goal.is_other_refund(document) { :other_refund } else { :refund })
  }

  if with_link and goal.is_link(document) { found.push(:link) }
  if addresses.on_receipt(document) is some(address) and doors.has(address) { found.push(:address) }
  found
}

// The last are the first to be left out. Those that need a link have to be, so that no link is kept
// for a document that's then dropped. Another payment's refund is exempt, as its link is the order
// record, which pruning always keeps. After them, the least useful go first.
fn rank(goal: Goal, usable: [Document]) -> List<Document> {
  proved require sufficiency.records_link(goal, usable)
  proved require if goal.sale.has_other_payments { names_record(usable) }
  claim is_permutation(result, usable)
  claim sufficiency.are_ranked(goal, result)

  usable.sorted_by(
    document => (
      matching.needs_link(goal.dispute.payment, document) and not goal.is_other_refund(document),
      -purposes(goal, document, with_link: true, doors: Set()).size,
    )
  )
}
