// Checks on generated cases that the list is enough by itself, and has nothing to spare.
import random
import ./addresses
import ./amounts { Split }
import ./disputes { Verdict }
import ./model
import ./plans { Plan, Sheet }
import ./reasons { Defense }
import ./records { Document }
import ./samples

// A plan's verdict, and the documents that it lists.
type Listing { plan: Plan, verdict: Verdict, listed: List<Document> }

fn Listing.of(take plan: Plan) -> Listing {
  verdict = plan.judge(plan.documents())
  listed = verdict.evidence.map(exhibit => exhibit.document)
  Listing { plan, verdict, listed }
}

fn for_listings<E>(seed: u64, check: fn(Listing) fails E) {
  var rng = random.new(seed)
  for _ in 0..40 { check(Listing.of(Plan.draw(edit rng))) }
  for _ in 0..40 { check(Listing.of(Plan.draw_shipments(edit rng))) }
  for _ in 0..20 { check(Listing.of(Plan.draw_installments(edit rng))) }
}

// Whether the other payment has goods that its own parcels didn't deliver. The list doesn't show
// all of those, so it may back more when it's judged alone.
fn Listing.has_awaited_goods(self) -> Bool { model.awaited(@plan) != (0, 0) }

// The case's other terminal records with the payment's number, if a link is listed. Without them,
// an uncertain parcel would pass for a link.
fn Listing.twins(self) -> List<Document> {
  has_link = @verdict.evidence.any(exhibit => exhibit.purposes.has(:link))
  var twins = @plan.documents().filter(one => has_link and is_twin(one))

  // One that only a link gives away gets another amount, so that it still counts without that link.
  for edit twin in twins {
    if twin.purchase.order == "9" and model.has_order(@plan) {
      twin.details = samples.terminal(amount: 7000)
    }
  }

  twins
}

fn is_twin(document: Document) -> Bool {
  document.details is :terminal(_)
    and document.purchase.transaction == "T1"
    and (document.date != samples.march(10) or document.purchase.card == "1111")
}

// The usable order record, if there is one, whether or not it's listed.
fn Listing.record(self) -> List<Document> {
  @plan.documents().filter(one => one.id == "sale" and model.ledger(@plan) is not none)
}

fn Listing.without_record(self) -> List<Document> { @listed.filter(one => one.id != "sale") }

// What the documents give as a case of their own, under the chosen defense. A later one that ties
// with it may need fewer documents.
fn Listing.split_alone(self, documents: [Document]) -> Split {
  var plan = copy @plan
  if @verdict.defense is some(chosen) { plan.defenses = [chosen] }
  plan.judge(documents + @twins()).split
}

// What the model gives for the documents, after all that the other payment awaits. It's none if no
// defense was chosen.
fn Listing.modeled_split(self, documents: [Document]) -> Split? {
  defense = try @verdict.defense
  sheets = model.counted(@plan).filter(sheet => documents.any(one => one.id == sheet.id))
  model.split(@plan, sheets, defense.requires)
}

test "judged alone, the list loses no document, and gives the same amounts" (seed: u64) {
  for_listings(seed, listing => {
    split = listing.verdict.split
    again = listing.plan.judge(listing.listed)
    expect again.set_aside == []
    if listing.has_awaited_goods() {
      expect again.split.refunded == split.refunded and again.split.contested >= split.contested
      if listing.modeled_split(listing.listed) is some(modeled) { expect modeled == split }
    } else {
      expect again.split == split
      expect listing.plan.judge(listing.listed + listing.twins()).split == split
    }
  })
}

// Whether the rest of the list won't do without the document. The others are needed for what the
// order record says, so that's always among the rest.
fn Listing.needs(self, document: Document) -> Bool {
  rest = @record() + @without_record().filter(one => one != document)
  if @has_awaited_goods() and @modeled_split(rest) is some(split) {
    split != @verdict.split or not addresses.agree(rest)
  } else {
    @split_alone(rest) != @verdict.split
  }
}

// Whether it's a parcel of the other payment, T5, that the amounts don't depend on.
fn Listing.is_their_extra_parcel(self, parcel: Document, documents: [Document]) -> Bool {
  parcel.details is :delivery(_)
    and parcel.purchase.transaction == "T5"
    and @modeled_split(documents.filter(one => one != parcel)) == @verdict.split
}

fn Listing.without_their_extra_parcels(self) -> List<Document> {
  var rest = copy @listed
  for parcel in @listed.reversed() {
    if @is_their_extra_parcel(parcel, rest) { rest.retain(one => one != parcel) }
  }

  rest
}

// Whether it's such a parcel, or the receipt with the address that one went to.
fn Listing.is_listed_for_their_parcel(self, document: Document) -> Bool {
  rest = @listed.filter(one => one != document)
  @is_their_extra_parcel(document, @listed)
    or (not addresses.agree(rest)
      and addresses.agree(rest.filter(one => not @is_their_extra_parcel(one, @listed))))
}

test "no listed document can be spared, apart from another payment's extra parcels" (seed: u64) {
  for_listings(seed, listing => {
    for document in listing.without_record() {
      expect listing.needs(document) or listing.is_listed_for_their_parcel(document)
    }
  })
}

fn Listing.backs_less_alone(self, documents: [Document]) -> Bool {
  @split_alone(documents).contested < @verdict.split.contested
}

fn Listing.would_do(self, documents: [Document]) -> Bool {
  addresses.agree(documents) and @modeled_split(documents) == @verdict.split
}

// Whether `chosen` and that many more of `rest` make a list that has nothing to spare, and yet
// backs less when it's judged alone.
fn Listing.has_weak_list(self, chosen: [Document], rest: [Document], more: Int) -> Bool {
  if more == 0 {
    return @would_do(chosen)
      and not chosen.any(spare => @would_do(chosen.filter(one => one != spare)))
      and @backs_less_alone(@record() + chosen)
  }

  for at in 0..rest.size {
    if @has_weak_list(chosen + [rest[at]], rest[at + 1..], more - 1) { return true }
  }

  false
}

// The list that would otherwise be sent is nearly always this one, less those parcels. But the list
// is chosen afresh to take them in, so it may have been any other.
fn Listing.would_otherwise_back_less(self) -> Bool {
  if @backs_less_alone(@without_their_extra_parcels()) { return true }
  counted = model.counted(@plan)
  usable = @plan.documents().filter(one => counted.any(sheet => sheet.id == one.id))
  for size in 1..=usable.size {
    if @has_weak_list([], usable, size) { return true }
  }

  false
}

test "another payment's extra parcels are listed only if the list alone would otherwise back less" (
  seed: u64,
) {
  for_listings(seed, listing => {
    rest = listing.without_their_extra_parcels()
    if rest == listing.listed { return }
    expect rest.any(one => one.details is :receipt(_) and one.purchase.transaction == "T5")
    expect listing.would_otherwise_back_less()
  })
}

test "the generated lists sometimes have another payment's extra parcels" {
  var rng = random.new(1), found = 0
  for _ in 0..1000 {
    listing = Listing.of(Plan.draw_installments(edit rng))
    if listing.without_their_extra_parcels() != listing.listed { found += 1 }
  }

  expect found >= 5
}

// At first the loose teapot is chosen, with T5's bill for its address, which backs less alone.
test "a list that's chosen afresh may keep another payment's bill and parcel for each other" {
  defense = Defense { name: "defense", requires: [:itemized_receipt, :delivered] }
  listing = Listing.of(Plan {
    disputed: 10_000,
    gives_order: false,
    already_paid: none,
    defenses: [defense],
    ledger: :half_paid,
    sheets: [
      Sheet { id: "note", paper: :final_for_50, tie: :order, address: :ash },
      Sheet { id: "teapot", paper: :teapot, tie: :transaction, address: :ash },
      Sheet { id: "loose teapot", paper: :teapot, tie: :order, address: :oak },
      Sheet { id: "their bill", paper: :bill, tie: :other_payment, address: :oak },
      Sheet { id: "their teapot", paper: :teapot, tie: :other_payment, address: :oak },
      Sheet { id: "bill", paper: :bill_for_90, tie: :both, address: :elm },
    ],
  })

  expect listing.listed.map(one => one.id)
    == ["sale", "note", "teapot", "their bill", "their teapot", "bill"]
  expect not listing.backs_less_alone(listing.without_their_extra_parcels())
  expect listing.would_otherwise_back_less()
}

// Whether the rest would be judged otherwise without the order record.
fn Listing.needs_record(self) -> Bool {
  // Only the record shows that a listed payment's refund to this card isn't this payment's.
  has_their_refund = @verdict.evidence.any(
    one => one.purposes == [:other_refund] and one.document.purchase.card == "4242"
  )

  without = @plan.judge(@without_record() + @twins())
  has_their_refund
    or without.split != @verdict.split
    or without.set_aside.size > @twins().size
    or @split_alone(@without_record()) != @verdict.split
}

test "the order record is listed only if it's needed, with the rest in the case's order" (
  seed: u64,
) {
  for_listings(seed, listing => {
    rest = listing.without_record()
    if rest == listing.listed { return }
    expect listing.needs_record()
    expect listing.listed
      == listing.record() + listing.plan.documents().filter(one => rest.has(one))
  })
}
