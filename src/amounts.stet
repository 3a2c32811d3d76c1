// Divides the disputed amount into what's refunded, contested and conceded.
import ./records { Amount, Dispute, Document }

pub data Split { refunded: Amount, contested: Amount, conceded: Amount }
pub type Recommendation = contest | contest_in_part | accept

// What the documents show was paid back. It can be more than the payment.
pub fn total_refunds(documents: [Document]) -> i128 {
  documents.sum(document => i128(refund_amount(document)))
}

pub fn refund_amount(document: Document) -> Amount {
  if document.details is :refund(refund) { refund.amount } else { 0 }
}

// The refunds that count toward the dispute: those that the issuer hasn't deducted, up to its
// amount.
pub spec fn counted_refunds(dispute: Dispute, documents: [Document]) -> Int {
  paid_back = documents.sum(document => refund_amount(document))
  min(max(paid_back - dispute.deducted_refunds, 0), dispute.amount)
}

// The part of the refunds that names no goods.
pub fn general_refunds(documents: [Document]) -> i128 {
  claim 0 <= result <= total_refunds(documents)

  documents.sum(document => i128(general_amount(document)))
}

fn general_amount(document: Document) -> Amount {
  :refund(refund) = document.details else return 0
  Amount(i128(refund.amount) - refund.items.sum(credit => i128(credit.amount)))
}

// `backed` is how much of the payment a defense accounts for. The shop concedes the rest, less any
// refunds that name no goods, since those are taken to have been for it.
pub fn split(dispute: Dispute, documents: [Document], backed: Amount) -> Split {
  spec refunds = total_refunds(documents)
  claim result.refunded + result.contested + result.conceded == dispute.amount
  claim result.refunded == counted_refunds(dispute, documents)
  claim result.contested <= backed

  // The shop doesn't give back more than it was paid, or anything at all with a full defense.
  claim result.conceded == 0 or refunds + result.conceded <= dispute.payment.amount
  claim if backed >= dispute.payment.amount { result.conceded == 0 }

  refunded = Amount((total_refunds(documents) - dispute.deducted_refunds).clamp(0, dispute.amount))
  open = dispute.amount - refunded
  owed = i128(dispute.payment.amount - backed) - general_refunds(documents)
  conceded = Amount(owed.clamp(0, open))
  Split { refunded, contested: open - conceded, conceded }
}

// A refunded amount has to be answered too, or the shop pays it a second time.
pub fn Split.recommendation(self) -> Recommendation {
  if @conceded == 0 {
    :contest
  } else if @refunded + @contested > 0 {
    :contest_in_part
  } else {
    :accept
  }
}
