// Compares where parcels went with where receipts say to ship them.
import unicode
import ./records { Document }

// Carriers change an address's case, commas and periods. Any other difference may be another door.
fn key(address: Str) -> Text {
  unicode.name_key(address).replace(",", " ").replace(".", " ").words().list().join(" ")
}

pub fn on_receipt(document: Document) -> Text? {
  :receipt(receipt) = document.details else return none
  key(try receipt.ship_to)
}

pub fn on_parcel(document: Document) -> Text? {
  :delivery(parcel) = document.details else return none
  key(try parcel.address)
}

// `expected` has the addresses on the receipts. If there are none, any will do.
pub fn allow(expected: Set<Text>, parcel: Document) -> Bool {
  expected.is_empty() or (on_parcel(parcel) is some(address) and expected.has(address))
}

// Whether the receipts among these documents allow every parcel among them.
pub fn agree(documents: [Document]) -> Bool {
  expected = Set.of(documents.filter_map(document => on_receipt(document)))
  documents.all(document => document.details is not :delivery(_) or allow(expected, document))
}
