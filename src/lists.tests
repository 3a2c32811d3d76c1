// Checks on generated cases that the list is enough by itself, and has nothing to spare.
import random
import ./addresses
import ./amounts { Split }
import ./disputes { Verdict }
import ./model
import ./plans { Plan }
import ./records { Document }
import ./samples

// A plan's verdict, and the documents that it lists.
type Listing { plan: Plan, verdict: Verdict, listed: List<Document> }

fn Listing.of(take plan: Plan) -> Listing {
  verdict = plan.judge(plan.documents())
  listed = verdict.evidence.map(exhibit => exhibit.document)
  Listing { plan, verdict, listed }
}

fn for_listings<E>(seed: u64, check: fn(Listing) fails E) {
  var rng = random.new(seed)
  for _ in 0..40 { check(Listing.of(Plan.draw(edit rng))) }
  for _ in 0..40 { check(Listing.of(Plan.draw_shipments(edit rng))) }
  for _ in 0..20 { check(Listing.of(Plan.draw_installments(edit rng))) }
}

// Whether the other payment has goods that its own parcels didn't deliver. The list doesn't show
// all of those, so it may back more when it's judged alone.
fn Listing.has_awaited_goods(self) -> Bool { model.awaited(@plan) != (0, 0) }

// The case's other terminal records with the payment's number, if a link is listed. Without them,
// an uncertain parcel would pass for a link.
fn Listing.twins(self) -> List<Document> {
  has_link = @verdict.evidence.any(exhibit => exhibit.purposes.has(:link))
  var twins = @plan.documents().filter(one => has_link and is_twin(one))

  // One that only a link gives away gets another amount, so that it still counts without that link.
  for edit twin in twins {
    if twin.purchase.order == "9" and model.has_order(@plan) {
      twin.details = samples.terminal(amount: 7000)
    }
  }

  twins
}

fn is_twin(document: Document) -> Bool {
  document.details is :terminal(_)
    and document.purchase.transaction == "T1"
    and (document.date != samples.march(10) or document.purchase.card == "1111")
}

// The usable order record, if there is one, whether or not it's listed.
fn Listing.record(self) -> List<Document> {
  @plan.documents().filter(one => one.id == "sale" and model.ledger(@plan) is not none)
}

fn Listing.without_record(self) -> List<Document> { @listed.filter(one => one.id != "sale") }

// What the documents give as a case of their own, under the chosen defense. A later one that ties
// with it may need fewer documents.
fn Listing.split_alone(self, documents: [Document]) -> Split {
  var plan = copy @plan
  if @verdict.defense is some(chosen) { plan.defenses = [chosen] }
  plan.judge(documents + @twins()).split
}

// What the model gives for the documents, after all that the other payment awaits. It's none if no
// defense was chosen.
fn Listing.modeled_split(self, documents: [Document]) -> Split? {
  defense = try @verdict.defense
  sheets = model.counted(@plan).filter(sheet => documents.any(one => one.id == sheet.id))
  model.split(@plan, sheets, defense.requires)
}

test "judged alone, the list loses no document, and gives the same amounts" (seed: u64) {
  for_listings(seed, listing => {
    split = listing.verdict.split
    again = listing.plan.judge(listing.listed)
    expect again.set_aside == []
    if listing.has_awaited_goods() {
      expect again.split.refunded == split.refunded and again.split.contested >= split.contested
      if listing.modeled_split(listing.listed) is some(modeled) { expect modeled == split }
    } else {
      expect again.split == split
      expect listing.plan.judge(listing.listed + listing.twins()).split == split
    }
  })
}

// Whether the rest of the list won't do without the document. The others are needed for what the
// order record says, so that's always among the rest.
fn Listing.needs(self, document: Document) -> Bool {
  rest = @record() + @without_record().filter(one => one != document)
  if @has_awaited_goods() and @modeled_split(rest) is some(split) {
    split != @verdict.split or not addresses.agree(rest)
  } else {
    @split_alone(rest) != @verdict.split
  }
}

// Whether it's a parcel for goods that T5's listed receipt could otherwise take from another.
fn Listing.goes_with_receipt(self, parcel: Document) -> Bool {
  parcel.details is :delivery(_)
    and parcel.purchase.transaction == "T5"
    and @listed.any(one => one.details is :receipt(_) and one.purchase.transaction == "T5")
    and @plan.sheets.any(sheet => sheet.paper.kind == :parcel and sheet.tie.transaction_id is none)
}

test "no listed document can be spared" (seed: u64) {
  for_listings(seed, listing => {
    for document in listing.without_record() {
      expect listing.needs(document) or listing.goes_with_receipt(document)
    }
  })
}

// Whether the rest would be judged otherwise without the order record.
fn Listing.needs_record(self) -> Bool {
  // Only the record shows that a listed payment's refund to this card isn't this payment's.
  has_their_refund = @verdict.evidence.any(
    one => one.purposes == [:other_refund] and one.document.purchase.card == "4242"
  )

  without = @plan.judge(@without_record() + @twins())
  has_their_refund
    or without.split != @verdict.split
    or without.set_aside.size > @twins().size
    or @split_alone(@without_record()) != @verdict.split
}

test "the order record is listed only if it's needed, with the rest in the case's order" (
  seed: u64,
) {
  for_listings(seed, listing => {
    rest = listing.without_record()
    if rest == listing.listed { return }
    expect listing.needs_record()
    expect listing.listed
      == listing.record() + listing.plan.documents().filter(one => rest.has(one))
  })
}
