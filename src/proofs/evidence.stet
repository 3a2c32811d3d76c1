// Why no document that pruning keeps is without a purpose.
part of evidence

// Whether the document bears on the amounts, gives an address, or is the order record.
spec fn has_own_purpose(goal: Goal, document: Document, doors: Set<Text>) -> Bool {
  not backing.is_idle(goal.dispute, document, goal.requires)
    or goal.is_others_parcel(document)
    or vouches(document, doors)
    or document.details is :order(_)
}

proof fn needed_has_purpose(goal: Goal, documents: [Document], at: Int) {
  require 0 <= at < documents.size, sufficiency.justifies(goal, documents)
  require sufficiency.has_link(goal, documents), sufficiency.records_link(goal, documents)
  claim if sufficiency.is_needed(goal, documents, at) {
    not backing.is_idle(goal.dispute, documents[at], goal.requires)
      or documents[at].details is :order(_)
      or (not names_record(documents) and sufficiency.is_only_link(goal, documents, at))
  }

  backing.leaving_out(goal.dispute, goal.sale, documents, at, goal.requires, goal.split)
}
