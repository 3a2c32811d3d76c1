// Tests a defense: which documents meet each requirement, and how much of the payment they back.
import ./amounts { Split }
import ./backing
import ./counts { Counts }
import ./goods { Tally }
import ./liability
import ./reasons { Requirement }
import ./records { Amount, Dispute, Document, Name, Payment }
import ./sales { Sale }

// Whether the document meets the requirement, for at least a part of the payment.
pub fn shows(dispute: Dispute, document: Document, requirement: Requirement) -> Bool {
  claim result == backing.meets(dispute, document, requirement)

  details = document.details
  match requirement {
    :approved => details is :terminal(record) and record.approved
    :issuer_liable => details is :terminal(record)
      and record.approved
      and liability.for_reading(record.reading).party == :issuer
    :cardholder_verified => details is :terminal(record)
      and record.approved
      and record.reading.verification is :pin | :device
    :receipt => details is :receipt(_)
    :itemized_receipt => details is :receipt(receipt) and goods.is_itemized(receipt)
    :signed_receipt => details is :receipt(receipt) and receipt.signed
    :final_sale => details is :receipt(receipt) and receipt.final_sale
    :handed_over => details is :receipt(receipt) and receipt.handed_over
    :separate_order => details is :receipt(_)
      and document.purchase.order is some(order)
      and dispute.already_paid_order is some(paid)
      and order != paid
    :amount_due => details is :order(record) and record.payments.size > 1
    :delivered => details is :delivery(parcel) and parcel.status == :delivered
    :signed_delivery =>
      details is :delivery(parcel) and parcel.status == :delivered and parcel.signed
  }
}

// A receipt doesn't show a delivery, but it supports one by saying what the goods were worth.
pub fn supports(dispute: Dispute, document: Document, requirement: Requirement) -> Bool {
  claim result == backing.bears_on(dispute, document, requirement)

  shows(dispute, document, requirement)
    or (requirement is :delivered | :signed_delivery
      and shows(dispute, document, :itemized_receipt))
}

// Divides the disputed amount as these documents justify. A defense goes as far as its weakest
// requirement, and an empty `requires` stands for having no defense.
pub fn assess(
  dispute: Dispute,
  sale: Sale,
  documents: [Document],
  requires: [Requirement],
) -> Split {
  claim backing.is_best(dispute, sale, documents, requires, result)
  claim result.contested == 0
    or backing.defends(
      dispute,
      sale,
      documents,
      requires,
      result.contested + amounts.paid_for_goods(dispute.payment, sale, documents),
    )
  claim if result.contested > 0 {
    not requires.is_empty()
      and every needed in requires { documents.any(one => backing.meets(dispute, one, needed)) }
  }

  amounts.split(dispute, sale, documents, weakest(dispute, sale, documents, requires))
}

fn weakest(dispute: Dispute, sale: Sale, documents: [Document], requires: [Requirement]) -> Amount {
  claim every amount: Int {
    backing.defends(dispute, sale, documents, requires, amount) == (amount <= result)
  }

  requires.map(requirement => backed(dispute, sale, documents, requirement)).min() else 0
}

// How much of the payment the documents account for under one requirement.
pub fn backed(
  dispute: Dispute,
  sale: Sale,
  documents: [Document],
  requirement: Requirement,
) -> Amount {
  claim every amount: Int {
    backing.backs(dispute, sale, documents, requirement, amount) == (amount <= result)
  }

  claim if result > 0 {
    documents.any(document => backing.meets(dispute, document, requirement))
  }

  payment = dispute.payment
  share = Share.of(payment, sale, documents)
  var best: i128 = 0, has_parcel = false, tally = Tally.new()
  for at, document in documents {
    invariant has_parcel == any one in documents[..at] {
      one.details is :delivery(_) and backing.meets(dispute, one, requirement)
    }

    invariant every item: Text {
      tally.arrived.count(item) == backing.arrived(dispute, documents[..at], requirement, item)
        and tally.credited_for(item) == backing.credited(documents[..at], item)
    }

    invariant 0 <= best < payment.amount
    invariant every one in documents[..at] {
      if backing.meets(dispute, one, requirement) { by_itself(payment, sale, share, one) <= best }
    }

    invariant best == 0 or any one in documents[..at] {
      backing.meets(dispute, one, requirement) and by_itself(payment, sale, share, one) == best
    }

    if document.details is :refund(refund) { tally.add_refund(refund.items) }
    if not shows(dispute, document, requirement) { continue }
    match document.details {
      :terminal(record) => best = max(best, record.amount)
      :receipt(receipt) => best = max(best, share.of_receipt(payment, document, receipt.total))
      :delivery(parcel) => {
        match parcel.contents {
          :whole_order => best = max(best, share.of_order(sale.total))
          :items(contents) => tally.arrived.add_parcel(contents)
        }

        has_parcel = true
      }
      :order(record) => best = max(best, share.of_order(record.total))
      :refund(_) => {}
    }

    if best >= payment.amount { return payment.amount }
  }

  if has_parcel {
    own = own_goods(dispute, sale, documents, requirement)
    prove every bill in documents {
      backing.goods_value(dispute, sale, documents, requirement, bill)
        == value_on(payment, sale, share, bill, tally, own)
    }

    best = max(best, delivered_value(payment, sale, share, documents, tally, own))
  }

  Amount(min(best, payment.amount))
}

// The goods that count on this payment's own receipts. It's none if they need no count of their
// own, as the order has no other payment, or this one has no such receipt.
fn own_goods(dispute: Dispute, sale: Sale, documents: [Document], needed: Requirement) -> Tally? {
  claim (result is not none)
    == (sale.has_other_payments and documents.any(one => backing.is_own_receipt(dispute, one)))
  claim if result is some(own) {
    every item: Text {
      own.arrived.count(item) == backing.own_arrived(dispute, sale, documents, needed, item)
        and own.credited_for(item) == backing.own_credited(dispute, documents, item)
    }
  }

  payment = dispute.payment
  if not sale.has_other_payments
      or not documents.any(
        one => one.details is :receipt(bill) and is_own(payment, one, bill.total)
      ) {
    return none
  }

  // The other payments' goods can only be in the parcels that name no payment, so they're taken off
  // before this payment's own parcels are added.
  var arrived = Counts()
  add_parcels(edit arrived, dispute, documents, needed, transaction: none)
  arrived.take_off(sale.awaited)
  add_parcels(edit arrived, dispute, documents, needed, payment.transaction)

  var tally = Tally.new(arrived)
  spec before = tally
  for at, document in documents {
    invariant every item: Text {
      tally.arrived.count(item) == before.arrived.count(item)
        and tally.credited_for(item) == backing.own_credited(dispute, documents[..at], item)
    }

    if document.details is :refund(refund)
        and document.purchase.transaction == payment.transaction {
      tally.add_refund(refund.items)
    }
  }

  tally
}

fn add_parcels(
  edit arrived: Counts,
  dispute: Dispute,
  documents: [Document],
  needed: Requirement,
  transaction: Name?,
) {
  claim every item: Text {
    arrived.count(item)
      == (old arrived).count(item)
        + backing.arrived_under(dispute, documents, needed, item, transaction)
  }

  for document in documents {
    if document.purchase.transaction == transaction
        and document.details is :delivery(parcel)
        and parcel.contents is :items(contents)
        and shows(dispute, document, needed) {
      arrived.add_parcel(contents)
    }
  }
}

// Works out this payment's share of a total. `covered` is what the other payments count as.
data Share { all_payments: i128, covered: i128 } where all_payments >= 0, covered >= 0

fn Share.of(payment: Payment, sale: Sale, documents: [Document]) -> Share {
  // Most orders have no other payment, and those needn't be searched for its refunds.
  returned = if sale.others == 0 {
    0
  } else {
    amounts.others_general_refunds(payment, sale, documents)
  }

  Share { all_payments: sale.others + payment.amount, covered: max(sale.others - returned, 0) }
}

fn Share.of_order(self, total: Amount) -> i128 { min(i128(total), @all_payments) - @covered }

fn Share.of_receipt(self, payment: Payment, bill: Document, total: Amount) -> i128 {
  if is_own(payment, bill, total) { total } else { @of_order(total) }
}

fn is_own(payment: Payment, bill: Document, total: Amount) -> Bool {
  total <= payment.amount and bill.purchase.transaction == payment.transaction
}

// `tally` has all of the order's goods, and `own` has this payment's if they're counted apart.
fn delivered_value(
  payment: Payment,
  sale: Sale,
  share: Share,
  documents: [Document],
  tally: Tally,
  own: Tally?,
) -> i128 {
  claim result >= 0
    and every bill in documents { value_on(payment, sale, share, bill, tally, own) <= result }
  claim result == 0
    or any bill in documents { value_on(payment, sale, share, bill, tally, own) == result }

  var best: i128 = 0
  for bill in documents {
    :receipt(receipt) = bill.details else continue
    if not goods.is_itemized(receipt) { continue }
    value = if own is some(ours) and is_own(payment, bill, receipt.total) {
      min(i128(receipt.total) - ours.shortfall(receipt), share.of_order(sale.total))
    } else {
      share.of_receipt(payment, bill, receipt.total) - tally.shortfall(receipt)
    }

    best = max(best, value)
  }

  best
}

// What the document backs if it meets a requirement, leaving aside any goods in it.
spec fn by_itself(payment: Payment, sale: Sale, share: Share, document: Document) -> Int {
  match document.details {
    :terminal(record) => record.amount
    :receipt(receipt) => share.of_receipt(payment, document, receipt.total)
    :delivery(parcel) => if parcel.contents == :whole_order {
      share.of_order(sale.total)
    } else {
      0
    }
    :order(record) => share.of_order(record.total)
    :refund(_) => 0
  }
}

spec fn value_on(
  payment: Payment,
  sale: Sale,
  share: Share,
  bill: Document,
  tally: Tally,
  own: Tally?,
) -> Int {
  :receipt(receipt) = bill.details else return 0
  if not backing.prices_goods(bill) { return 0 }
  items = goods.items(receipt.lines)
  if own is some(ours) and is_own(payment, bill, receipt.total) {
    min(receipt.total - ours.owed(receipt, items), share.of_order(sale.total))
  } else {
    share.of_receipt(payment, bill, receipt.total) - tally.owed(receipt, items)
  }
}
