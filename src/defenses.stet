// Tests a defense: which documents meet each requirement, and how much of the payment they back.
import ./amounts { Split }
import ./goods { Tally }
import ./liability
import ./reasons { Requirement }
import ./records { Amount, Dispute, Document }

// Whether the document meets the requirement, for at least a part of the payment.
pub fn shows(dispute: Dispute, document: Document, requirement: Requirement) -> Bool {
  details = document.details
  match requirement {
    :approved => details is :terminal(record) and record.approved
    :issuer_liable =>
      details is :terminal(record) and liability.for_reading(record.reading).party == :issuer
    :cardholder_verified =>
      details is :terminal(record) and record.reading.verification is :pin | :device
    :receipt => details is :receipt(_)
    :itemized_receipt => details is :receipt(receipt) and goods.is_itemized(receipt)
    :signed_receipt => details is :receipt(receipt) and receipt.signed
    :final_sale => details is :receipt(receipt) and receipt.final_sale
    :handed_over => details is :receipt(receipt) and receipt.handed_over
    :separate_order => details is :receipt(_)
      and document.purchase.order is some(order)
      and dispute.already_paid_order is some(paid)
      and order != paid
    :delivered => details is :delivery(parcel) and parcel.status == :delivered
    :signed_delivery =>
      details is :delivery(parcel) and parcel.status == :delivered and parcel.signed
  }
}

// A receipt doesn't show a delivery, but it supports one by saying what the goods were worth.
pub fn supports(dispute: Dispute, document: Document, requirement: Requirement) -> Bool {
  shows(dispute, document, requirement)
    or (requirement is :delivered | :signed_delivery
      and shows(dispute, document, :itemized_receipt))
}

// Divides the disputed amount as these documents justify. A defense goes as far as its weakest
// requirement, and an empty `requires` stands for having no defense.
pub fn assess(dispute: Dispute, documents: [Document], requires: [Requirement]) -> Split {
  claim every needed in requires { result.contested <= backed(dispute, documents, needed) }
  claim if result.contested > 0 {
    not requires.is_empty()
      and every requirement in requires { documents.any(one => shows(dispute, one, requirement)) }
  }

  weakest = requires.map(requirement => backed(dispute, documents, requirement)).min() else 0
  amounts.split(dispute, documents, weakest)
}

// How much of the payment the documents account for under one requirement.
pub fn backed(dispute: Dispute, documents: [Document], requirement: Requirement) -> Amount {
  claim if result > 0 {
    documents.any(document => shows(dispute, document, requirement))
  }

  paid = dispute.payment.amount
  var best: Amount = 0, has_parcel = false, tally = Tally.new()
  for document in documents {
    if document.details is :refund(refund) { tally.add_refund(refund.items) }
    if not shows(dispute, document, requirement) { continue }
    match document.details {
      :terminal(record) => best = max(best, min(record.amount, paid))
      :receipt(receipt) => best = max(best, min(receipt.total, paid))
      :delivery(parcel) => {
        :items(contents) = parcel.contents else return paid
        tally.add_parcel(contents)
        has_parcel = true
      }
      :refund(_) => {}
    }
  }

  if has_parcel { delivered_value(documents, tally, paid) } else { best }
}

fn delivered_value(documents: [Document], tally: Tally, paid: Amount) -> Amount {
  var best: Amount = 0
  for document in documents {
    if document.details is :receipt(receipt) and goods.is_itemized(receipt) {
      value = i128(min(receipt.total, paid)) - tally.shortfall(receipt)
      if value > best { best = Amount(value) }
    }
  }

  best
}
