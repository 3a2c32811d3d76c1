// The claims compare addresses by `key` too, so only these tests say what it ignores.
fn is_same_door(a: Str, b: Str) -> Bool { key(a) == key(b) }

test is_same_door {
  "1 Elm St., Köln", " 1 ELM ST  KÖLN "       => true
  "1 Elm St,Köln", "1 Elm St.\nKöln"          => true
  "P.O. Box 12", "PO BOX 12"                  => true
  "1 K St N.W., D.C.", "1 K ST NW DC"         => true
  "London SW1A 1AA", "LONDON SW1A1AA"         => true
  "1\u{a0}Elm St", "1 Elm St"                 => true
  "東京都 港区1", "東京都港区1"               => true
  "Kadıköy 1, İstanbul", "KADIKÖY 1 istanbul" => true
  "Place de l'Église", "PLACE DE L'EGLISE"    => true
  "شارع 1، دبي", "شارع 1 دبي"                 => true
  "北京市，朝阳区1号", "北京市朝阳区1号"      => true
  "Đường Nguyễn Huệ 1", "ĐUONG NGUYEN HUE 1"  => true
  "1 कुल मार्ग", "1 कल मार्ग"                    => false
  "1 Elm St", "1 Elm Street"                  => false
  "1 Elm St", "Elm St 1"                      => false
  "1 Elm St", "1 Elm St, Flat 2"              => false
  "1a Elm St", "1b Elm St"                    => false
  "1-3 Elm St", "13 Elm St"                   => false
  "1/3 Elm St", "1-3 Elm St"                  => false
  "1.3 Elm St", "13 Elm St"                   => false
  "Flat 1, 12 Elm St", "Flat 11, 2 Elm St"    => false
  "東京都港区1", "東京都北区1"                => false
}

test "another flat or house number is another door" (a: (u8, u8), b: (u8, u8)) {
  expect is_same_door("Flat {a.0}, {a.1} Elm St.", "FLAT {b.0} {b.1} ELM ST") == (a == b)
}

const separators: List<Text> = [
  " ",
  ",",
  "،",
  "，",
  "、",
  ".",
  ". ",
  "。",
  "．",
  "\n",
  "\u{a0}",
  "\u{3000}",
]

test "spacing, commas and periods matter only between two digits" (start: Text, end: Text) {
  left = each('k', '7', 'ö', '区', '٧')
  right = each('k', '7', 'ö', '区', '٧')
  spaced = "{start}{left} {right}{end}"
  expect is_same_door(spaced, "{start}{left}{each(separators)}{right}{end}")
  expect is_same_door(spaced, "{start}{left}{right}{end}")
    == not (unicode.is_digit(left) and unicode.is_digit(right))
}

test "every letter is the same in capitals and in small letters" {
  for code in 0..0x20000 {
    letter = Char.of(u32(code)) else continue
    street = "1 {letter}a St"
    expect is_same_door(street, unicode.upper(street))
      and is_same_door(street, unicode.lower(street))
  }
}

// Unicode takes each accented letter apart, into a plain one and its marks.
test "every Latin and Greek letter is the same without its accents, and no other letter is" {
  for code in 0..0x20000 {
    letter = Char.of(u32(code)) else continue
    parts = unicode.nfd("{letter}").char_list()
    has_marks = parts[1..].any(part => unicode.category(part) == :nonspacing_mark)
    if not unicode.is_letter(letter) or not has_marks { continue }

    // The iota under a Greek vowel is a letter, which is written out in capitals.
    plain = if parts.has('\u{345}') { "{parts[0]}ι" } else { "{parts[0]}" }
    is_accented = unicode.script(letter) is :latin | :greek
    expect is_same_door("1 {letter}a St", "1 {plain}a St") == is_accented
    expect is_same_door("1 {letter}a St", unicode.nfd("1 {letter}a St"))
  }
}

test "another letter or digit is another door" (start: Text, end: Text) {
  signs = ['a', 'b', 'и', 'й', '1', '2', '-', '/', '港', '北']
  a = each(signs)
  b = each(signs)
  expect is_same_door("{start}{a}{end}", "{start}{b}{end}") == (a == b)
}
