// Tests a defense: which documents meet each requirement, and how much of the payment they back.
import ./amounts { Split }
import ./backing
import ./goods { Tally }
import ./liability
import ./reasons { Requirement }
import ./records { Amount, Dispute, Document }

// Whether the document meets the requirement, for at least a part of the payment.
pub fn shows(dispute: Dispute, document: Document, requirement: Requirement) -> Bool {
  claim result == backing.meets(dispute, document, requirement)

  details = document.details
  match requirement {
    :approved => details is :terminal(record) and record.approved
    :issuer_liable => details is :terminal(record)
      and record.approved
      and liability.for_reading(record.reading).party == :issuer
    :cardholder_verified => details is :terminal(record)
      and record.approved
      and record.reading.verification is :pin | :device
    :receipt => details is :receipt(_)
    :itemized_receipt => details is :receipt(receipt) and goods.is_itemized(receipt)
    :signed_receipt => details is :receipt(receipt) and receipt.signed
    :final_sale => details is :receipt(receipt) and receipt.final_sale
    :handed_over => details is :receipt(receipt) and receipt.handed_over
    :separate_order => details is :receipt(_)
      and document.purchase.order is some(order)
      and dispute.already_paid_order is some(paid)
      and order != paid
    :delivered => details is :delivery(parcel) and parcel.status == :delivered
    :signed_delivery =>
      details is :delivery(parcel) and parcel.status == :delivered and parcel.signed
  }
}

// A receipt doesn't show a delivery, but it supports one by saying what the goods were worth.
pub fn supports(dispute: Dispute, document: Document, requirement: Requirement) -> Bool {
  claim result == backing.bears_on(dispute, document, requirement)

  shows(dispute, document, requirement)
    or (requirement is :delivered | :signed_delivery
      and shows(dispute, document, :itemized_receipt))
}

// Divides the disputed amount as these documents justify. A defense goes as far as its weakest
// requirement, and an empty `requires` stands for having no defense.
pub fn assess(dispute: Dispute, documents: [Document], requires: [Requirement]) -> Split {
  claim backing.is_best(dispute, documents, requires, result)
  claim result.contested == 0
    or backing.defends(
      dispute,
      documents,
      requires,
      result.contested + amounts.paid_for_goods(documents),
    )
  claim if result.contested > 0 {
    not requires.is_empty()
      and every needed in requires { documents.any(one => backing.meets(dispute, one, needed)) }
  }

  amounts.split(dispute, documents, weakest(dispute, documents, requires))
}

fn weakest(dispute: Dispute, documents: [Document], requires: [Requirement]) -> Amount {
  claim every amount: Int {
    backing.defends(dispute, documents, requires, amount) == (amount <= result)
  }

  requires.map(requirement => backed(dispute, documents, requirement)).min() else 0
}

// How much of the payment the documents account for under one requirement.
pub fn backed(dispute: Dispute, documents: [Document], requirement: Requirement) -> Amount {
  claim every amount: Int {
    backing.backs(dispute, documents, requirement, amount) == (amount <= result)
  }

  claim if result > 0 {
    documents.any(document => backing.meets(dispute, document, requirement))
  }

  paid = dispute.payment.amount
  var best: Amount = 0, has_parcel = false, tally = Tally.new()
  for at, document in documents {
    invariant has_parcel == any one in documents[..at] {
      one.details is :delivery(_) and backing.meets(dispute, one, requirement)
    }

    invariant every item: Text {
      tally.arrived_of(item) == backing.arrived(dispute, documents[..at], requirement, item)
        and tally.credited_for(item) == backing.credited(documents[..at], item)
    }

    if document.details is :refund(refund) { tally.add_refund(refund.items) }
    if not shows(dispute, document, requirement) { continue }
    match document.details {
      :terminal(record) => best = max(best, min(record.amount, paid))
      :receipt(receipt) => best = max(best, min(receipt.total, paid))
      :delivery(parcel) => {
        :items(contents) = parcel.contents else return paid
        tally.add_parcel(contents)
        has_parcel = true
      }
      :refund(_) | :order(_) => {}
    }
  }

  prove every bill in documents {
    backing.goods_value(dispute, documents, requirement, bill) == value_on(bill, tally, paid)
  }

  if has_parcel { delivered_value(documents, tally, paid) } else { best }
}

fn delivered_value(documents: [Document], tally: Tally, paid: Amount) -> Amount {
  claim every bill in documents { value_on(bill, tally, paid) <= result }
  claim result == 0 or any bill in documents { value_on(bill, tally, paid) == result }

  var best: Amount = 0
  for document in documents {
    if document.details is :receipt(receipt) and goods.is_itemized(receipt) {
      value = i128(min(receipt.total, paid)) - tally.shortfall(receipt)
      if value > best { best = Amount(value) }
    }
  }

  best
}

spec fn value_on(bill: Document, tally: Tally, paid: Amount) -> Int {
  claim result <= paid

  :receipt(receipt) = bill.details else return 0
  if not backing.prices_goods(bill) { return 0 }
  min(receipt.total, paid) - tally.owed(receipt, goods.items(receipt.lines))
}
