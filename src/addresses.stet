// Compares where parcels went with where receipts say to ship them.
import unicode
import ./records { Document }

// Carriers change an address's case, accents, spacing, commas and periods. Any other difference may
// be another door, and so may a gap between digits: "Flat 1, 12" isn't "Flat 11, 2".
fn key(address: Str) -> Text {
  var joined = "", after_digit = false
  for word in unicode.split_where(
    address,
    c => c.is_space() or c is ',' | '،' | '，' | '、' | '.' | '。' | '．',
  ) {
    chars = word.char_list()
    if chars.is_empty() { continue }
    if after_digit and unicode.is_digit(chars[0]) { joined.push(' ') }
    joined.add(word)
    after_digit = unicode.is_digit(chars[chars.size - 1])
  }

  // Turkish pairs ı with I, which `name_key` doesn't.
  without_accents(unicode.name_key(joined)).replace("ı", "i")
}

// In scripts other than Latin and Greek, a mark can be a vowel, or make another letter.
fn without_accents(take text: Text) -> Text {
  if text.is_ascii() { return text }
  var plain = "", takes_accents = false
  for c in unicode.nfd(text).chars {
    if unicode.category(c) != :nonspacing_mark {
      takes_accents = unicode.script(c) is :latin | :greek
    } else if takes_accents {
      continue
    }

    plain.push_char(c)
  }

  plain
}

pub fn on_receipt(document: Document) -> Text? {
  claim (result is not none)
    == (document.details is :receipt(receipt) and receipt.ship_to is not none)
  claim if document.details is :receipt(receipt) and receipt.ship_to is some(address) {
    result == key(address)
  }

  :receipt(receipt) = document.details else return none
  key(try receipt.ship_to)
}

pub fn on_parcel(document: Document) -> Text? {
  claim (result is not none)
    == (document.details is :delivery(parcel) and parcel.address is not none)
  claim if document.details is :delivery(parcel) and parcel.address is some(address) {
    result == key(address)
  }

  :delivery(parcel) = document.details else return none
  key(try parcel.address)
}

// `expected` has the addresses on the receipts. If there are none, any will do.
pub spec fn is_allowed(expected: Set<Text>, parcel: Document) -> Bool {
  expected.is_empty() or any address in expected { on_parcel(parcel) == address }
}

pub fn allow(expected: Set<Text>, parcel: Document) -> Bool {
  claim result == is_allowed(expected, parcel)

  expected.is_empty() or (on_parcel(parcel) is some(address) and expected.has(address))
}

pub spec fn went_to(parcel: Document, receipt: Document) -> Bool {
  on_receipt(receipt) is some(address) and on_parcel(parcel) == address
}

// Whether each parcel went to the address on one of the receipts, if any of them has one.
pub spec fn are_consistent(documents: [Document]) -> Bool {
  documents.all(document => on_receipt(document) is none) or every parcel in documents {
    parcel.details is not :delivery(_) or any receipt in documents { went_to(parcel, receipt) }
  }
}

pub fn agree(documents: [Document]) -> Bool {
  claim result == are_consistent(documents)

  expected = Set.of(documents.filter_map(document => on_receipt(document)))
  documents.all(document => document.details is not :delivery(_) or allow(expected, document))
}
