// Who bears a fraud loss, given the way the card was read. It falls on the side that kept the chip
// from being used, and on the issuer if neither did.
import ./records { Method, Reading }

pub type Party = issuer | merchant

pub table Liability | party: Party | explanation: Str {
  chip_read         | :issuer      | "the card's chip was read"
  tapped            | :issuer      | "the card was read without contact"
  chip_failed       | :issuer      | "the chip failed, and the issuer approved the swipe"
  no_chip_on_card   | :issuer      | "the card has no chip"
  no_chip_reader    | :merchant    | "a chip card was swiped at a terminal that can't read chips"
  chip_bypassed     | :merchant    | "a chip card was swiped without trying its chip"
  keyed             | :merchant    | "the card's number was keyed in"
}

table classify(method: Method, card_has_chip: Bool, terminal_reads_chips: Bool) -> Liability {
  :chip        | _     | _     => :chip_read
  :contactless | _     | _     => :tapped
  :keyed       | _     | _     => :keyed
  _            | false | _     => :no_chip_on_card
  _            | true  | false => :no_chip_reader
  :fallback    | true  | true  => :chip_failed
  :swipe       | true  | true  => :chip_bypassed
}

// The readings that README.md gives for `issuer_liable`.
pub spec fn favors_shop(reading: Reading) -> Bool {
  reading.method is :chip | :contactless
    or (reading.method == :fallback and reading.terminal_reads_chips)
    or (reading.method is :swipe | :fallback and not reading.card_has_chip)
}

// Whether the number was keyed, or a chip card was swiped without its chip being tried.
pub spec fn avoids_chip(reading: Reading) -> Bool {
  chip_was_tried = reading.method != :swipe and reading.terminal_reads_chips
  reading.method == :keyed
    or (reading.method is :swipe | :fallback and reading.card_has_chip and not chip_was_tried)
}

pub fn for_reading(reading: Reading) -> Liability {
  claim (result.party == :issuer) == favors_shop(reading)

  // A shop can't shift a loss by keying a number, or by not using a card's chip.
  claim if reading.method == :keyed { result.party == :merchant }
  claim if reading.method == :swipe and reading.card_has_chip { result.party == :merchant }

  // A shop that read the chip is never blamed.
  claim if reading.method is :chip | :contactless { result.party == :issuer }

  classify(reading.method, reading.card_has_chip, reading.terminal_reads_chips)
}
