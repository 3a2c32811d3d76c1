// What README.md and NOTES.md mean by a document meeting a requirement, and backing an amount. The
// claims are stated in these terms, so nothing here may call the code that they judge.
part proofs/backing

import ./amounts { Split }
import ./counts
import ./goods
import ./liability
import ./reasons { Requirement }
import ./records { Dispute, Document, Name, Packed }
import ./sales { Sale }

pub spec fn meets(dispute: Dispute, document: Document, needed: Requirement) -> Bool {
  order = document.purchase.order
  match document.details {
    :terminal(record) => record.approved and match needed {
      :approved => true
      :issuer_liable => liability.favors_shop(record.reading)
      :cardholder_verified => record.reading.verification is :pin | :device
      else => false
    }
    :receipt(receipt) => match needed {
      :receipt => true
      :itemized_receipt => prices_goods(document)
      :signed_receipt => receipt.signed
      :final_sale => receipt.final_sale
      :handed_over => receipt.handed_over
      :separate_order => order is not none
        and dispute.already_paid_order is not none
        and order != dispute.already_paid_order
      else => false
    }
    :delivery(parcel) => parcel.status == :delivered
      and (needed == :delivered or (needed == :signed_delivery and parcel.signed))
    :order(record) => needed == :amount_due and record.payments.size >= 2
    :refund(_) => false
  }
}

pub spec fn prices_goods(document: Document) -> Bool {
  document.details is :receipt(receipt) and any line in receipt.lines { line.amount != 0 }
}

// Whether the document meets the requirement, or prices the goods that do.
pub spec fn bears_on(dispute: Dispute, document: Document, needed: Requirement) -> Bool {
  meets(dispute, document, needed)
    or (needed is :delivered | :signed_delivery and prices_goods(document))
}

// Whether the documents account for at least this much of the payment, under one requirement.
pub spec fn backs(
  dispute: Dispute,
  sale: Sale,
  documents: [Document],
  needed: Requirement,
  amount: Int,
) -> Bool {
  amount <= 0
    or (amount <= dispute.payment.amount and any document in documents {
      meets(dispute, document, needed) and match document.details {
        :terminal(record) => amount <= record.amount
        :receipt(_) => amount <= face_value(dispute, sale, documents, document)
        :delivery(parcel) => (parcel.contents == :whole_order
            and amount <= left_of(dispute, sale, documents, sale.total))
          or any bill in documents {
            amount <= goods_value(dispute, sale, documents, needed, bill)
          }
        :order(record) => amount <= left_of(dispute, sale, documents, record.total)
        :refund(_) => false
      }
    })
}

// What a receipt for the whole order, with this total, leaves after the other payments.
pub spec fn left_of(dispute: Dispute, sale: Sale, documents: [Document], total: Int) -> Int {
  covered = max(sale.others - amounts.paid_back_of_others(dispute.payment, sale, documents), 0)
  min(total, dispute.payment.amount + sale.others) - covered
}

// Whether the document is a receipt for this payment alone.
pub spec fn is_own_receipt(dispute: Dispute, document: Document) -> Bool {
  document.details is :receipt(receipt)
    and document.purchase.transaction == dispute.payment.transaction
    and receipt.total <= dispute.payment.amount
}

pub spec fn face_value(dispute: Dispute, sale: Sale, documents: [Document], bill: Document) -> Int {
  :receipt(receipt) = bill.details else return 0
  if is_own_receipt(dispute, bill) {
    receipt.total
  } else {
    left_of(dispute, sale, documents, receipt.total)
  }
}

// Going by one receipt, what the goods that arrived or were refunded are worth.
pub spec fn goods_value(
  dispute: Dispute,
  sale: Sale,
  documents: [Document],
  needed: Requirement,
  bill: Document,
) -> Int {
  :receipt(receipt) = bill.details else return 0
  if not prices_goods(bill) { return 0 }
  if sale.has_other_payments and is_own_receipt(dispute, bill) {
    owed = goods.items(receipt.lines).sum(
      item => goods.owed_for(
        receipt,
        item,
        own_arrived(dispute, sale, documents, needed, item),
        own_credited(dispute, documents, item),
      )
    )

    return min(receipt.total - owed, left_of(dispute, sale, documents, sale.total))
  }

  face_value(dispute, sale, documents, bill) - goods.items(receipt.lines).sum(
    item => goods.owed_for(
      receipt,
      item,
      arrived(dispute, documents, needed, item),
      credited(documents, item),
    )
  )
}

pub spec fn arrived(
  dispute: Dispute,
  documents: [Document],
  needed: Requirement,
  item: Text,
) -> Int {
  documents.sum(document => counts.packed_of(contents(dispute, document, needed), item))
}

spec fn contents(dispute: Dispute, document: Document, needed: Requirement) -> [Packed] {
  :delivery(parcel) = document.details else return []
  if parcel.contents is :items(packed) and meets(dispute, document, needed) { packed } else { [] }
}

pub spec fn credited(documents: [Document], item: Text) -> Int {
  documents.sum(document => goods.credit_for(amounts.credits(document), item))
}

// What arrived for this payment: its own parcels' goods, and what the other payments leave of those
// in the parcels that name no payment.
pub spec fn own_arrived(
  dispute: Dispute,
  sale: Sale,
  documents: [Document],
  needed: Requirement,
  item: Text,
) -> Int {
  arrived_under(dispute, documents, needed, item, dispute.payment.transaction)
    + max(arrived_under(dispute, documents, needed, item, none) - sale.awaited.count(item), 0)
}

pub spec fn arrived_under(
  dispute: Dispute,
  documents: [Document],
  needed: Requirement,
  item: Text,
  transaction: Name?,
) -> Int {
  documents.sum(document => if document.purchase.transaction == transaction {
    counts.packed_of(contents(dispute, document, needed), item)
  } else {
    0
  })
}

pub spec fn own_credited(dispute: Dispute, documents: [Document], item: Text) -> Int {
  documents.sum(document => if document.purchase.transaction == dispute.payment.transaction {
    goods.credit_for(amounts.credits(document), item)
  } else {
    0
  })
}

// A defense backs as much as its weakest requirement. An empty `requires` stands for no defense.
pub spec fn defends(
  dispute: Dispute,
  sale: Sale,
  documents: [Document],
  requires: [Requirement],
  amount: Int,
) -> Bool {
  amount <= 0
    or (not requires.is_empty()
      and every needed in requires { backs(dispute, sale, documents, needed, amount) })
}

// What has to be backed: all of the payment that's neither conceded nor made up for by a refund
// that names no goods.
pub spec fn at_stake(dispute: Dispute, sale: Sale, documents: [Document], split: Split) -> Int {
  general_refunds = amounts.paid_back(dispute.payment, sale, documents)
    - amounts.paid_for_goods(dispute.payment, sale, documents)
  dispute.payment.amount - split.conceded - general_refunds
}

// Whether the documents are enough for what the split says is refunded and contested.
pub spec fn justifies(
  dispute: Dispute,
  sale: Sale,
  documents: [Document],
  requires: [Requirement],
  split: Split,
) -> Bool {
  split.refunded <= amounts.counted_refunds(dispute, sale, documents)
    and (split.contested == 0
      or defends(dispute, sale, documents, requires, at_stake(dispute, sale, documents, split)))
}

// Whether it's also the best split for the shop that they justify. Only one is.
pub spec fn is_best(
  dispute: Dispute,
  sale: Sale,
  documents: [Document],
  requires: [Requirement],
  split: Split,
) -> Bool {
  split.refunded + split.contested + split.conceded == dispute.amount
    and split.refunded == amounts.counted_refunds(dispute, sale, documents)
    and justifies(dispute, sale, documents, requires, split)
    and (split.conceded == 0
      or not defends(
        dispute,
        sale,
        documents,
        requires,
        at_stake(dispute, sale, documents, split) + 1,
      ))
}

// Whether the document is no refund, and has nothing to do with the requirements.
pub spec fn is_idle(dispute: Dispute, document: Document, requires: [Requirement]) -> Bool {
  document.details is not :refund(_)
    and every needed in requires { not bears_on(dispute, document, needed) }
}
