// Leaves out the documents that a list can do without.
import ./addresses
import ./backing
import ./goals { Goal }
import ./records { Case, Document }
import ./screening
import ./sufficiency { TheirParcels, names_record }

// `doors` has the parcels' addresses, if receipts have to account for them.
pub data Pruned { documents: List<Document>, doors: Set<Text>, theirs: TheirParcels }

// The order record is always kept.
pub fn prune(goal: Goal, ranked: [Document]) -> Pruned {
  proved require sufficiency.gives_split(goal, ranked) and sufficiency.stand_alone(goal, ranked)
  proved require sufficiency.are_ranked(goal, ranked)
  claim is_pruned_from(goal, ranked, result)
  claim if result.theirs == :with_receipt { sufficiency.needs_their_parcels(goal, ranked) }

  var pruned = Pruned {
    documents: prune_in_one_pass(goal, ranked),
    doors: Set(),
    theirs: :if_needed,
  }

  if not addresses.agree(pruned.documents) { pruned = prune_again(goal, ranked, :if_needed) }
  if not goal.backs_less_alone(pruned.documents) { return pruned }

  proof sufficiency.short_list_shows_need(goal, ranked, pruned.documents)
  prune_again(goal, ranked, :with_receipt)
}

// Whether the documents are enough, with none to spare. One that's only there for its address has
// one of the doors, and each of those is a parcel's.
pub spec fn is_pruned_from(goal: Goal, ranked: [Document], pruned: Pruned) -> Bool {
  kept = pruned.documents
  sufficiency.is_drawn_from(kept, ranked)
    and (every one in kept { ranked.has(one) })
    and sufficiency.is_lean(goal, kept, pruned.theirs)
    and names_record(kept) == names_record(ranked)
    and (every at in 0..kept.size {
      sufficiency.is_needed(goal, kept, at)
        or vouches(kept[at], pruned.doors)
        or sufficiency.is_others_parcel(goal, kept[at])
    })
    and every receipt in kept {
      if vouches(receipt, pruned.doors) {
        any parcel in kept { addresses.went_to(parcel, receipt) }
      }
    }
}

pub spec fn vouches(receipt: Document, doors: Set<Text>) -> Bool {
  addresses.on_receipt(receipt) is some(door) and doors.has(door)
}

// The slower way, for the rare list that one pass leaves wanting.
fn prune_again(goal: Goal, ranked: [Document], theirs: TheirParcels) -> Pruned {
  proved require sufficiency.gives_split(goal, ranked) and sufficiency.stand_alone(goal, ranked)
  claim is_pruned_from(goal, ranked, result) and result.theirs == theirs

  documents = prune_in_passes(goal, ranked, theirs)
  doors = doors_of(documents)
  prove every at in 0..documents.size {
    sufficiency.is_needed(goal, documents, at)
      or vouches(documents[at], doors)
      or sufficiency.is_others_parcel(goal, documents[at])
  } by {
    if not sufficiency.is_needed(goal, documents, at)
        and not sufficiency.is_others_parcel(goal, documents[at]) {
      prove not addresses.are_consistent(documents.without(at))
      prove any parcel in documents { addresses.went_to(parcel, documents[at]) }
    }
  }

  Pruned { documents, doors, theirs }
}

fn doors_of(documents: [Document]) -> Set<Text> {
  claim every door: Text {
    result.has(door) == any parcel in documents { addresses.on_parcel(parcel) == door }
  }

  Set.of(documents.filter_map(document => addresses.on_parcel(document)))
}

// Tries leaving out each document, and puts it back if the rest won't do. It ignores addresses.
fn prune_in_one_pass(goal: Goal, ranked: [Document]) -> List<Document> {
  proved require sufficiency.gives_split(goal, ranked)
  proved require sufficiency.has_link(goal, ranked) and sufficiency.are_ranked(goal, ranked)
  claim every document in result { ranked.has(document) }
  claim sufficiency.is_drawn_from(result, ranked)
  claim sufficiency.gives_split(goal, result) and sufficiency.has_link(goal, result)
  claim names_record(result) == names_record(ranked)
  claim every at in 0..result.size { sufficiency.is_needed(goal, result, at) }

  var kept = copy ranked
  for at in reverse 0..ranked.size {
    // What's kept always gives the split, and those that were tried can't be spared.
    invariant sufficiency.gives_split(goal, kept) and sufficiency.has_link(goal, kept)
    invariant every tried in at..kept.size { sufficiency.is_needed(goal, kept, tried) }

    if kept[at].is_order_record() { continue }
    spec before = kept
    document = kept.remove(at)
    if not goal.has_link(kept) or not goal.gives_split(kept) {
      proof backing.stays_best(goal.dispute, goal.sale, before, at, goal.requires, goal.split)
      kept.insert(at, document)
      prove kept == before
    } else {
      prove every tried in at..kept.size { sufficiency.is_needed(goal, kept, tried) } by {
        sufficiency.stays_needed(goal, before, at, tried + 1)
      }
    }
  }

  kept
}

// Leaving out one document can free another that was already tried, since a parcel needs the
// receipt with its address. So this goes on until a pass leaves nothing out.
fn prune_in_passes(goal: Goal, ranked: [Document], theirs: TheirParcels) -> List<Document> {
  proved require sufficiency.gives_split(goal, ranked) and sufficiency.stand_alone(goal, ranked)
  claim every document in result { ranked.has(document) }
  claim sufficiency.is_drawn_from(result, ranked)
  claim sufficiency.gives_split(goal, result) and sufficiency.stand_alone(goal, result)
  claim sufficiency.has_no_spare(goal, result, theirs)
  claim names_record(result) == names_record(ranked)

  var kept = copy ranked
  loop {
    size_before = kept.size
    for at in reverse 0..size_before {
      invariant kept.size <= size_before and every document in kept { ranked.has(document) }
      invariant sufficiency.gives_split(goal, kept) and sufficiency.stand_alone(goal, kept)
      invariant kept.size < size_before
        or every tried in at..kept.size { sufficiency.is_vital(goal, kept, tried, theirs) }

      if at >= kept.size or kept[at].is_order_record() { continue }
      if theirs == :with_receipt and goal.goes_with_receipt(kept, kept[at]) { continue }
      spec before = kept
      document = kept.remove(at)
      if goal.has_link(kept) and (addresses.on_receipt(document) is none or addresses.agree(kept)) {
        proof backing.stays_best(goal.dispute, goal.sale, before, at, goal.requires, goal.split)
        prove addresses.are_consistent(kept)
        if not goal.gives_split(kept) {
          kept.insert(at, document)
          prove kept == before
        }

        continue
      }

      // Others rely on this document, but they may be able to go with it. Screened by themselves,
      // they could take an uncertain parcel for their link.
      rest = screening.screen(Case { dispute: goal.dispute, documents: copy kept }).usable
      prove addresses.are_consistent(rest) and rest.size <= kept.size
      if theirs == :if_needed
          and rest.any(one => one.is_order_record()) == kept.any(one => one.is_order_record())
          and goal.has_link(rest)
          and goal.gives_split(rest) {
        kept = rest
      } else {
        kept.insert(at, document)
        prove kept == before
      }
    }

    if kept.size == size_before { return kept }
  }
}
