// Divides the disputed amount into what's refunded, contested and conceded.
import ./records { Amount, Credit, Dispute, Document, Payment }
import ./sales { Sale }

pub data Split { refunded: Amount, contested: Amount, conceded: Amount }
pub type Recommendation = contest | contest_in_part | accept

// Whether a usable document names another of the order's payments.
pub spec fn is_anothers(payment: Payment, sale: Sale, document: Document) -> Bool {
  sale.has_other_payments
    and document.purchase.transaction is some(number)
    and number != payment.transaction
}

// What the documents show was paid back of the payment. It can be more than the payment.
pub spec fn paid_back(payment: Payment, sale: Sale, documents: [Document]) -> Int {
  documents.sum(document => if is_anothers(payment, sale, document) {
    0
  } else {
    amount_of(document)
  })
}

// The part of that which names goods.
pub spec fn paid_for_goods(payment: Payment, sale: Sale, documents: [Document]) -> Int {
  documents.sum(document => if is_anothers(payment, sale, document) {
    0
  } else {
    for_goods(document)
  })
}

// What they show was paid back of the order's other payments, without naming goods.
pub spec fn paid_back_of_others(payment: Payment, sale: Sale, documents: [Document]) -> Int {
  documents.sum(document => if is_anothers(payment, sale, document) {
    amount_of(document) - for_goods(document)
  } else {
    0
  })
}

pub spec fn amount_of(document: Document) -> Int {
  if document.details is :refund(refund) { refund.amount } else { 0 }
}

spec fn for_goods(document: Document) -> Int {
  claim 0 <= result <= amount_of(document)

  credits(document).sum(credit => credit.amount)
}

pub spec fn credits(document: Document) -> [Credit] {
  if document.details is :refund(refund) { refund.items } else { [] }
}

// The refunds that count toward the dispute: those that the issuer hasn't deducted, up to its
// amount.
pub spec fn counted_refunds(dispute: Dispute, sale: Sale, documents: [Document]) -> Int {
  min(
    max(paid_back(dispute.payment, sale, documents) - dispute.deducted_refunds, 0),
    dispute.amount,
  )
}

// What's left to contest: the rest of the dispute, or else what's backed and wasn't paid back. The
// part of the payment that's neither disputed nor refunded is taken to be backed first.
pub spec fn contestable(dispute: Dispute, sale: Sale, documents: [Document], backed: Int) -> Int {
  open = dispute.amount - counted_refunds(dispute, sale, documents)
  undisputed = dispute.payment.amount - paid_back(dispute.payment, sale, documents) - open
  min(max(backed - paid_for_goods(dispute.payment, sale, documents) - undisputed, 0), open)
}

pub fn is_other_refund(payment: Payment, sale: Sale, document: Document) -> Bool {
  claim result == (document.details is :refund(_) and is_anothers(payment, sale, document))

  sale.has_other_payments
    and document.details is :refund(_)
    and document.purchase.transaction is not none
    and document.purchase.transaction != payment.transaction
}

fn total_refunds(payment: Payment, sale: Sale, documents: [Document]) -> i128 {
  claim result == paid_back(payment, sale, documents)

  documents.sum(document => if is_other_refund(payment, sale, document) {
    0
  } else {
    i128(refund_amount(document))
  })
}

fn refund_amount(document: Document) -> Amount {
  if document.details is :refund(refund) { refund.amount } else { 0 }
}

// The part of the payment's refunds that names no goods.
fn general_refunds(payment: Payment, sale: Sale, documents: [Document]) -> i128 {
  claim 0 <= result <= paid_back(payment, sale, documents)
  claim result == paid_back(payment, sale, documents) - paid_for_goods(payment, sale, documents)

  documents.sum(document => if is_other_refund(payment, sale, document) {
    0
  } else {
    i128(general_amount(document))
  })
}

// The same for the order's other payments.
pub fn others_general_refunds(payment: Payment, sale: Sale, documents: [Document]) -> i128 {
  claim result == paid_back_of_others(payment, sale, documents) and result >= 0

  documents.sum(document => if is_other_refund(payment, sale, document) {
    i128(general_amount(document))
  } else {
    0
  })
}

fn general_amount(document: Document) -> Amount {
  :refund(refund) = document.details else return 0
  Amount(i128(refund.amount) - refund.items.sum(credit => i128(credit.amount)))
}

// `backed` is how much of the payment a defense accounts for. The shop concedes the rest, less any
// refunds that name no goods, since those are taken to have been for it.
pub fn split(dispute: Dispute, sale: Sale, documents: [Document], backed: Amount) -> Split {
  spec refunds = paid_back(dispute.payment, sale, documents)
  claim result.refunded + result.contested + result.conceded == dispute.amount
  claim result.refunded == counted_refunds(dispute, sale, documents)
  claim result.contested == contestable(dispute, sale, documents, backed)

  // The shop doesn't contest what isn't backed, or goods that it has refunded.
  claim result.contested == 0
    or result.contested + paid_for_goods(dispute.payment, sale, documents) <= backed

  // The shop doesn't give back more than it was paid, or anything at all with a full defense.
  claim result.conceded == 0 or refunds + result.conceded <= dispute.payment.amount
  claim if backed >= dispute.payment.amount { result.conceded == 0 }

  refunded = Amount(
    (total_refunds(dispute.payment, sale, documents) - dispute.deducted_refunds).clamp(
      0,
      dispute.amount,
    )
  )
  open = dispute.amount - refunded
  owed = i128(dispute.payment.amount - backed) - general_refunds(dispute.payment, sale, documents)
  conceded = Amount(owed.clamp(0, open))
  Split { refunded, contested: open - conceded, conceded }
}

// A refunded amount has to be answered too, or the shop pays it a second time.
pub fn Split.recommendation(self) -> Recommendation {
  if @conceded == 0 {
    :contest
  } else if @refunded + @contested > 0 {
    :contest_in_part
  } else {
    :accept
  }
}
