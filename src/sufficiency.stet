// Defines when a list is enough for its goal, and has no document to spare. The code that chooses
// the list is proved to agree, so this mustn't call it.
part proofs/sufficiency

import ./addresses
import ./amounts { Split }
import ./backing
import ./belonging
import ./goals { Goal }
import ./records { Document }
import ./sales { Sale }
import ./usability

// When another payment's parcels are kept: only if they're needed, like any document, or for as
// long as one of that payment's receipts is.
pub type TheirParcels = if_needed | with_receipt

// Whether the list gives the split that all the usable documents do, with none to spare.
pub spec fn is_enough(goal: Goal, usable: [Document], list: [Document]) -> Bool {
  opaque

  claim if result { gives_split(goal, usable) and gives_split(goal, list) }

  gives_split(goal, usable)
    and gives_split(goal, list)
    and (has_no_spare(goal, list, :if_needed)
      or (has_no_spare(goal, list, :with_receipt) and needs_their_parcels(goal, usable)))
    and (not names_record(usable) or names_record(list) or holds_alone(goal, list))
}

// Whether some list that would do, if it weren't for this rule, backs less when it's judged alone.
pub spec fn needs_their_parcels(goal: Goal, usable: [Document]) -> Bool {
  opaque

  any plain: Choice { falls_short(goal, usable, plain) }
}

// Some documents, as a value that a claim can say exists.
spec data Choice { documents: [Document] }

spec fn falls_short(goal: Goal, usable: [Document], plain: Choice) -> Bool {
  is_drawn_from(plain.documents, usable)
    and names_record(plain.documents) == names_record(usable)
    and is_lean(goal, plain.documents, :if_needed)
    and backs_less_alone(goal, plain.documents)
}

// Whether less is contested if the other payments' goods are counted from these documents alone.
pub spec fn backs_less_alone(goal: Goal, documents: [Document]) -> Bool {
  goal.sale.has_other_payments and any alone: Sale {
    sales.is_sale_of(goal.dispute.payment, documents, alone) and any split: Split {
      backing.is_best(goal.dispute, alone, documents, goal.requires, split)
        and split.contested < goal.split.contested
    }
  }
}

// Whether the documents give the split by themselves, with none to spare.
pub spec fn is_lean(goal: Goal, documents: [Document], theirs: TheirParcels) -> Bool {
  gives_split(goal, documents)
    and stand_alone(goal, documents)
    and has_no_spare(goal, documents, theirs)
}

pub spec fn gives_split(goal: Goal, documents: [Document]) -> Bool {
  backing.is_best(goal.dispute, goal.sale, documents, goal.requires, goal.split)
}

pub spec fn justifies(goal: Goal, documents: [Document]) -> Bool {
  backing.justifies(goal.dispute, goal.sale, documents, goal.requires, goal.split)
}

pub spec fn names_record(documents: [Document]) -> Bool {
  any document in documents { document.details is :order(_) }
}

pub spec fn records_link(goal: Goal, documents: [Document]) -> Bool {
  every record in documents {
    if record.details is :order(_) { goal.links.is_link(goal.dispute.payment, record) }
  }
}

// Whether the documents, as a case with no order record, are all usable and give this split.
pub spec fn holds_alone(goal: Goal, documents: [Document]) -> Bool {
  alone = Sale { total: goal.dispute.payment.amount, others: 0, has_other_payments: false }
  usability.unusable_ids(goal.dispute, documents).is_empty()
    and backing.is_best(goal.dispute, alone, documents, goal.requires, goal.split)
}

// Whether no document is among the chosen more often than it was given.
pub spec fn is_drawn_from(chosen: [Document], given: [Document]) -> Bool {
  every document: Document { chosen.count_of(document) <= given.count_of(document) }
}

// Whether the documents have the link and the addresses that they need.
pub spec fn stand_alone(goal: Goal, documents: [Document]) -> Bool {
  has_link(goal, documents) and addresses.are_consistent(documents)
}

pub spec fn has_link(goal: Goal, documents: [Document]) -> Bool {
  documents.all(document => not belonging.needs_link(goal.dispute.payment, document))
    or documents.any(document => goal.links.is_link(goal.dispute.payment, document))
}

// Whether another of the documents needs a link, and this is the only one.
pub spec fn is_only_link(goal: Goal, documents: [Document], at: Int) -> Bool {
  0 <= at < documents.size
    and goal.links.is_link(goal.dispute.payment, documents[at])
    and not has_link(goal, documents.without(at))
}

// Whether the rest would lack a link or an address, or justify less, without any one document but
// the order record.
pub spec fn has_no_spare(goal: Goal, documents: [Document], theirs: TheirParcels) -> Bool {
  every at in 0..documents.size { is_vital(goal, documents, at, theirs) }
}

// Whether the document is needed, gives an address that a parcel needs, or goes with its receipt.
pub spec fn is_vital(goal: Goal, documents: [Document], at: Int, theirs: TheirParcels) -> Bool {
  0 <= at < documents.size
    and (is_needed(goal, documents, at)
      or not addresses.are_consistent(documents.without(at))
      or (theirs == :with_receipt and goes_with_receipt(goal, documents, documents[at])))
}

// Whether the document is another payment's parcel, and that payment has a receipt among these.
pub spec fn goes_with_receipt(goal: Goal, documents: [Document], parcel: Document) -> Bool {
  is_others_parcel(goal, parcel) and any receipt in documents {
    receipt.details is :receipt(_) and receipt.purchase.transaction == parcel.purchase.transaction
  }
}

// Whether the document is needed for the amounts, or as the link. Pruning takes the order record to
// be needed, and leaves it to `settle_record` to try the list without it.
pub spec fn is_needed(goal: Goal, documents: [Document], at: Int) -> Bool {
  0 <= at < documents.size
    and (documents[at].details is :order(_)
      or not has_link(goal, documents.without(at))
      or not justifies(goal, documents.without(at)))
}

// Whether the defense rests on a delivery, and the document delivered another payment's goods.
pub spec fn is_others_parcel(goal: Goal, document: Document) -> Bool {
  backing.meets(goal.dispute, document, :delivered)
    and amounts.is_anothers(goal.dispute.payment, goal.sale, document)
    and (goal.requires.has(:delivered) or goal.requires.has(:signed_delivery))
}
