// The evidence rules that the caller supplies: for each dispute reason, the defenses that answer
// it.
import json { Json }
import ./records { Name }

pub table Requirement | description: Str {
  approved            | "the payment was approved"
  issuer_liable       | "the card was read in a way that leaves the issuer liable"
  cardholder_verified | "the cardholder gave a PIN or unlocked their device"
  receipt             | "a receipt shows the price"
  itemized_receipt    | "a receipt lists the goods"
  signed_receipt      | "the cardholder signed a receipt"
  final_sale          | "a receipt says that the sale was final"
  handed_over         | "the goods were handed over at the counter"
  separate_order      | "the payment was for another order than the one already paid"
  amount_due          | "the payment was due on top of the order's other payments"
  delivered           | "goods were delivered"
  signed_delivery     | "goods were delivered and signed for"
}

pub data Rules { reasons: List<Reason> }
pub data Reason { code: Name, title: Name, defenses: List<Defense> }

// A defense has to meet all of its requirements.
pub data Defense { name: Name, requires: List<Requirement> }
  where not requires.is_empty(), "a defense needs at least one requirement"

pub Rules is Json

pub fn Rules.from_json(source: [u8]) -> Rules fails json.Error { json.decode_strict<Rules>(source) }

pub type LookupError = unknown_reason(code: Text) | repeated_reason(code: Text)

pub LookupError is Shown {
  fn text(self) -> Text {
    match self {
      :unknown_reason(code) => "the rules have no reason \"{code}\""
      :repeated_reason(code) => "the rules have the reason \"{code}\" more than once"
    }
  }
}

pub fn Rules.reason(self, code: Str) -> Reason fails LookupError {
  claim succeeds == (@reasons.count(reason => reason.code == code) == 1)
  claim if succeeds { result.code == code and @reasons.has(result) }

  if @reasons.count(reason => reason.code == code) > 1 { fail LookupError.repeated_reason(code) }
  @reasons.first_where(reason => reason.code == code) else fail LookupError.unknown_reason(code)
}
