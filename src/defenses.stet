// Tests a defense: which documents meet each requirement, and how much of the payment they back.
import ./amounts { Split }
import ./backing
import ./goods { Tally }
import ./liability
import ./reasons { Requirement }
import ./records { Amount, Dispute, Document, Payment }
import ./sales { Sale }

// Whether the document meets the requirement, for at least a part of the payment.
pub fn shows(dispute: Dispute, document: Document, requirement: Requirement) -> Bool {
  claim result == backing.meets(dispute, document, requirement)

  details = document.details
  match requirement {
    :approved => details is :terminal(record) and record.approved
    :issuer_liable => details is :terminal(record)
      and record.approved
      and liability.for_reading(record.reading).party == :issuer
    :cardholder_verified => details is :terminal(record)
      and record.approved
      and record.reading.verification is :pin | :device
    :receipt => details is :receipt(_)
    :itemized_receipt => details is :receipt(receipt) and goods.is_itemized(receipt)
    :signed_receipt => details is :receipt(receipt) and receipt.signed
    :final_sale => details is :receipt(receipt) and receipt.final_sale
    :handed_over => details is :receipt(receipt) and receipt.handed_over
    :separate_order => details is :receipt(_)
      and document.purchase.order is some(order)
      and dispute.already_paid_order is some(paid)
      and order != paid
    :amount_due => details is :order(record) and record.payments.size > 1
    :delivered => details is :delivery(parcel) and parcel.status == :delivered
    :signed_delivery =>
      details is :delivery(parcel) and parcel.status == :delivered and parcel.signed
  }
}

// A receipt doesn't show a delivery, but it supports one by saying what the goods were worth.
pub fn supports(dispute: Dispute, document: Document, requirement: Requirement) -> Bool {
  claim result == backing.bears_on(dispute, document, requirement)

  shows(dispute, document, requirement)
    or (requirement is :delivered | :signed_delivery
      and shows(dispute, document, :itemized_receipt))
}

// Divides the disputed amount as these documents justify. A defense goes as far as its weakest
// requirement, and an empty `requires` stands for having no defense.
pub fn assess(
  dispute: Dispute,
  sale: Sale,
  documents: [Document],
  requires: [Requirement],
) -> Split {
  claim backing.is_best(dispute, sale, documents, requires, result)
  claim result.contested == 0
    or backing.defends(
      dispute,
      sale,
      documents,
      requires,
      result.contested + amounts.paid_for_goods(dispute.payment, sale, documents),
    )
  claim if result.contested > 0 {
    not requires.is_empty()
      and every needed in requires { documents.any(one => backing.meets(dispute, one, needed)) }
  }

  amounts.split(dispute, sale, documents, weakest(dispute, sale, documents, requires))
}

fn weakest(dispute: Dispute, sale: Sale, documents: [Document], requires: [Requirement]) -> Amount {
  claim every amount: Int {
    backing.defends(dispute, sale, documents, requires, amount) == (amount <= result)
  }

  requires.map(requirement => backed(dispute, sale, documents, requirement)).min() else 0
}

// How much of the payment the documents account for under one requirement.
pub fn backed(
  dispute: Dispute,
  sale: Sale,
  documents: [Document],
  requirement: Requirement,
) -> Amount {
  claim every amount: Int {
    backing.backs(dispute, sale, documents, requirement, amount) == (amount <= result)
  }

  claim if result > 0 {
    documents.any(document => backing.meets(dispute, document, requirement))
  }

  payment = dispute.payment
  share = Share.of(payment, sale, documents)
  var best: i128 = 0, has_parcel = false, tally = Tally.new()
  for at, document in documents {
    invariant has_parcel == any one in documents[..at] {
      one.details is :delivery(_) and backing.meets(dispute, one, requirement)
    }

    invariant every item: Text {
      tally.arrived_of(item) == backing.arrived(dispute, documents[..at], requirement, item)
        and tally.credited_for(item) == backing.credited(documents[..at], item)
    }

    invariant 0 <= best < payment.amount
    invariant every one in documents[..at] {
      if backing.meets(dispute, one, requirement) { by_itself(payment, sale, share, one) <= best }
    }

    invariant best == 0 or any one in documents[..at] {
      backing.meets(dispute, one, requirement) and by_itself(payment, sale, share, one) == best
    }

    if document.details is :refund(refund) { tally.add_refund(refund.items) }
    if not shows(dispute, document, requirement) { continue }
    match document.details {
      :terminal(record) => best = max(best, record.amount)
      :receipt(receipt) => best = max(best, share.of_receipt(payment, document, receipt.total))
      :delivery(parcel) => {
        match parcel.contents {
          :whole_order => best = max(best, share.of_order(sale.total))
          :items(contents) => tally.add_parcel(contents)
        }

        has_parcel = true
      }
      :order(record) => best = max(best, share.of_order(record.total))
      :refund(_) => {}
    }

    if best >= payment.amount { return payment.amount }
  }

  prove every bill in documents {
    backing.goods_value(dispute, sale, documents, requirement, bill)
      == value_on(payment, share, bill, tally)
  }

  if has_parcel {
    best = max(best, delivered_value(payment, share, documents, tally))
  }

  Amount(min(best, payment.amount))
}

// Works out this payment's share of a total. `covered` is what the other payments count as.
data Share { all_payments: i128, covered: i128 } where all_payments >= 0, covered >= 0

fn Share.of(payment: Payment, sale: Sale, documents: [Document]) -> Share {
  // Most orders have no other payment, and those needn't be searched for its refunds.
  returned = if sale.others == 0 {
    0
  } else {
    amounts.others_general_refunds(payment, sale, documents)
  }

  Share { all_payments: sale.others + payment.amount, covered: max(sale.others - returned, 0) }
}

fn Share.of_order(self, total: Amount) -> i128 { min(i128(total), @all_payments) - @covered }

fn Share.of_receipt(self, payment: Payment, bill: Document, total: Amount) -> i128 {
  is_own = total <= payment.amount and bill.purchase.transaction == payment.transaction
  if is_own { total } else { @of_order(total) }
}

fn delivered_value(payment: Payment, share: Share, documents: [Document], tally: Tally) -> i128 {
  claim result >= 0 and every bill in documents { value_on(payment, share, bill, tally) <= result }
  claim result == 0 or any bill in documents { value_on(payment, share, bill, tally) == result }

  var best: i128 = 0
  for document in documents {
    if document.details is :receipt(receipt) and goods.is_itemized(receipt) {
      best =
        max(best, share.of_receipt(payment, document, receipt.total) - tally.shortfall(receipt))
    }
  }

  best
}

// What the document backs if it meets a requirement, leaving aside any goods in it.
spec fn by_itself(payment: Payment, sale: Sale, share: Share, document: Document) -> Int {
  match document.details {
    :terminal(record) => record.amount
    :receipt(receipt) => share.of_receipt(payment, document, receipt.total)
    :delivery(parcel) => if parcel.contents == :whole_order {
      share.of_order(sale.total)
    } else {
      0
    }
    :order(record) => share.of_order(record.total)
    :refund(_) => 0
  }
}

spec fn value_on(payment: Payment, share: Share, bill: Document, tally: Tally) -> Int {
  :receipt(receipt) = bill.details else return 0
  if not backing.prices_goods(bill) { return 0 }
  share.of_receipt(payment, bill, receipt.total) - tally.owed(receipt, goods.items(receipt.lines))
}
