// Divides the disputed amount into what's refunded, contested and conceded.
import ./records { Amount, Credit, Dispute, Document }

pub data Split { refunded: Amount, contested: Amount, conceded: Amount }
pub type Recommendation = contest | contest_in_part | accept

// What the documents show was paid back. It can be more than the payment.
pub spec fn paid_back(documents: [Document]) -> Int {
  documents.sum(document => if document.details is :refund(refund) { refund.amount } else { 0 })
}

// The part of that which names goods.
pub spec fn paid_for_goods(documents: [Document]) -> Int {
  documents.sum(document => credits(document).sum(credit => credit.amount))
}

pub spec fn credits(document: Document) -> [Credit] {
  if document.details is :refund(refund) { refund.items } else { [] }
}

// The refunds that count toward the dispute: those that the issuer hasn't deducted, up to its
// amount.
pub spec fn counted_refunds(dispute: Dispute, documents: [Document]) -> Int {
  min(max(paid_back(documents) - dispute.deducted_refunds, 0), dispute.amount)
}

// What's left to contest: the rest of the dispute, or else what's backed and wasn't paid back. The
// part of the payment that's neither disputed nor refunded is taken to be backed first.
pub spec fn contestable(dispute: Dispute, documents: [Document], backed: Int) -> Int {
  open = dispute.amount - counted_refunds(dispute, documents)
  undisputed = dispute.payment.amount - paid_back(documents) - open
  min(max(backed - paid_for_goods(documents) - undisputed, 0), open)
}

fn total_refunds(documents: [Document]) -> i128 {
  claim result == paid_back(documents)

  documents.sum(document => i128(refund_amount(document)))
}

fn refund_amount(document: Document) -> Amount {
  if document.details is :refund(refund) { refund.amount } else { 0 }
}

// The part of the refunds that names no goods.
fn general_refunds(documents: [Document]) -> i128 {
  claim 0 <= result <= paid_back(documents)
  claim result == paid_back(documents) - paid_for_goods(documents)

  documents.sum(document => i128(general_amount(document)))
}

fn general_amount(document: Document) -> Amount {
  :refund(refund) = document.details else return 0
  Amount(i128(refund.amount) - refund.items.sum(credit => i128(credit.amount)))
}

// `backed` is how much of the payment a defense accounts for. The shop concedes the rest, less any
// refunds that name no goods, since those are taken to have been for it.
pub fn split(dispute: Dispute, documents: [Document], backed: Amount) -> Split {
  spec refunds = paid_back(documents)
  claim result.refunded + result.contested + result.conceded == dispute.amount
  claim result.refunded == counted_refunds(dispute, documents)
  claim result.contested == contestable(dispute, documents, backed)

  // The shop doesn't contest what isn't backed, or goods that it has refunded.
  claim result.contested <= backed
  claim result.contested == 0 or result.contested + paid_for_goods(documents) <= backed

  // The shop doesn't give back more than it was paid, or anything at all with a full defense.
  claim result.conceded == 0 or refunds + result.conceded <= dispute.payment.amount
  claim if backed >= dispute.payment.amount { result.conceded == 0 }

  refunded = Amount((total_refunds(documents) - dispute.deducted_refunds).clamp(0, dispute.amount))
  open = dispute.amount - refunded
  owed = i128(dispute.payment.amount - backed) - general_refunds(documents)
  conceded = Amount(owed.clamp(0, open))
  Split { refunded, contested: open - conceded, conceded }
}

// A refunded amount has to be answered too, or the shop pays it a second time.
pub fn Split.recommendation(self) -> Recommendation {
  if @conceded == 0 {
    :contest
  } else if @refunded + @contested > 0 {
    :contest_in_part
  } else {
    :accept
  }
}
