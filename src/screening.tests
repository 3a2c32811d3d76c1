import ./records { Delivery, DeliveryStatus, Details, Refund, RefundStatus }
import ./samples { bill_to, document, march, parcel, parcel_to, receipt, refund, terminal }

// Returns the objection to each document, or none if it's usable.
fn objections(documents: [Document]) -> List<Objection?> {
  screened = screen(Case { dispute: samples.dispute(), documents: copy documents })
  documents.map(given => screened.set_aside.first_where(aside => aside.id == given.id)?.objection)
}

test "another purchase's record is set aside, and conflicts with nothing" {
  expect objections([document("a", terminal(:chip)), document("b", terminal(:keyed), "T2")])
    == [none, :mismatch(:other_transaction)]
}

test "a declined chip read doesn't speak for the swipe that followed it" {
  declined = document("a", terminal(:chip, approved: false))
  expect objections([declined, document("b", terminal(:swipe))]) == [:flaw(:declined), none]
}

test "approved records have to agree on how the card was read" {
  chip = document("a", terminal(:chip))
  expect objections([chip, document("b", terminal(:chip))]) == [none, none]
  expect objections([chip, document("b", terminal(:keyed))])
    == [:flaw(:readings_conflict), :flaw(:readings_conflict)]
}

test "doubt about the order doesn't hide a conflicting record" {
  expect objections([
    document("a", terminal(:chip)),
    document("b", terminal(:keyed), order: "7"),
    document("c", receipt(), order: "8"),
  ]) == [:flaw(:readings_conflict), :mismatch(:order_in_doubt), :mismatch(:order_in_doubt)]
}

test "an order number isn't enough if what ties it to the payment can't be shown" {
  declined = document("a", terminal(approved: false), order: "7")
  by_order = document("b", parcel(), none, "7")
  expect objections([declined, by_order]) == [:flaw(:declined), :flaw(:link_set_aside)]
  expect objections([by_order, document("c", receipt(), order: "7")]) == [none, none]
}

test "a refund counts once it has gone through" {
  refund = Refund { amount: 1, status: each(RefundStatus.pending, :failed) }
  expect objections([document("a", :refund(refund))]) == [:flaw(:not_completed)]
}

test "a parcel counts if it arrived by the day of the dispute" {
  status = each(DeliveryStatus.in_transit, :returned, :lost)
  expect objections([
    document("a", :delivery(Delivery { status, contents: :whole_order })),
    document("b", parcel(), date: march(20)),
    document("c", parcel(), date: march(21)),
  ]) == [:flaw(:not_delivered), none, :flaw(:after_dispute)]
}

fn counts_as_delivered(ship_to: Name?, address: Name?) -> Bool {
  objections([document("a", bill_to(ship_to)), document("b", parcel_to(address))]) == [none, none]
}

test counts_as_delivered {
  "1 Elm St., Köln", " 1 ELM ST  KÖLN"     => true
  "P.O. Box 12", "PO BOX 12"               => true
  "1 Elm St", "11 Elm St"                  => false
  "Flat 1, 12 Elm St", "Flat 11, 2 Elm St" => false
  "1 Elm St", none                         => false
  none, "1 Elm St"                         => true
  none, none                               => true
}

test "a declined record doesn't bring in another receipt's address" {
  expect objections([
    document("a", terminal(approved: false), order: "7"),
    document("b", bill_to("2 Oak St"), none, "7"),
    document("c", bill_to("1 Elm St")),
    document("d", parcel_to("2 Oak St")),
  ]) == [:flaw(:declined), :flaw(:link_set_aside), none, :flaw(:wrong_address)]
}

// The link that's set aside is a conflicting record, or a lost or misdelivered parcel.
fn with_link_set_aside(rest: [Document]) -> List<Objection?> {
  lost: Details = :delivery(Delivery { status: :lost, contents: :whole_order })
  link = document("link", each(terminal(:chip), lost, parcel_to("3 Ash St")), order: "7")
  objections(rest + [link, document("keyed", terminal(:keyed))]).first_items(rest.size)
}

test "a receipt that's set aside doesn't overrule the address on one that isn't" {
  expect with_link_set_aside([
    document("a", bill_to("2 Oak St"), none, "7"),
    document("b", bill_to("1 Elm St")),
    document("c", parcel_to("2 Oak St")),
    document("d", parcel_to("1 Elm St")),
  ]) == [:flaw(:link_set_aside), none, :flaw(:wrong_address), none]
}

test "a parcel is held to a receipt whose link was set aside, if no other has an address" {
  expect with_link_set_aside([
    document("a", bill_to("2 Oak St"), none, "7"),
    document("b", parcel_to("2 Oak St")),
    document("c", parcel_to("1 Elm St")),
  ]) == [:flaw(:link_set_aside), none, :flaw(:wrong_address)]
}

test "doubt about the order doesn't hide a receipt's address" {
  expect objections([
    document("a", bill_to("1 Elm St"), order: "7"),
    document("b", terminal(approved: each(true, false)), order: "8"),
    document("c", parcel_to("2 Oak St")),
    document("d", parcel_to("1 Elm St")),
  ]) == [:mismatch(:order_in_doubt), :mismatch(:order_in_doubt), :flaw(:wrong_address), none]
}

test "the address on a receipt whose order is in doubt doesn't overrule a usable receipt's" {
  expect objections([
    document("a", bill_to("1 Elm St"), order: "7"),
    document("b", terminal(), order: "8"),
    document("c", bill_to("2 Oak St")),
    document("d", parcel_to("1 Elm St")),
  ]) == [:mismatch(:order_in_doubt), :mismatch(:order_in_doubt), none, :flaw(:wrong_address)]
}

// Tries the document with the transaction, the order number or both.
fn tied_each_way(take id: Name, take details: Details) -> Document {
  var tied = document(id, details, order: "7")
  match each(0..3) {
    0 => tied.purchase.transaction = none
    1 => tied.purchase.order = none
    else => {}
  }

  tied
}

test "the same documents are usable with a declined record of the payment as without it" {
  addresses: List<Name?> = [none, "1 Elm St", "2 Oak St"]
  documents: List<Document> = [
    tied_each_way("a", bill_to(each(addresses))),
    tied_each_way("b", bill_to("1 Elm St")),
    tied_each_way("c", each(parcel_to("1 Elm St"), parcel_to("2 Oak St"), terminal(), refund(1))),
  ]

  declined = tied_each_way("d", terminal(:keyed, approved: false))
  dispute = samples.dispute()
  expect screen(Case { dispute, documents: documents + [declined] }).usable
    == screen(Case { dispute, documents }).usable
}
