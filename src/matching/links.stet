// Finds the links: the documents that tie an order number to the payment.
part of matching

// Which documents are no links, though they name the payment's transaction and an order.
pub type Links { other_card_orders: OtherCardOrders, reuse: Reuse }

spec fn are_links_of(payment: Payment, documents: [Document], links: Links) -> Bool {
  every one: Document {
    links.other_card_orders.is_other_cards_receipt(payment, one)
        == belonging.is_other_cards_receipt(payment, documents, one)
      and links.reuse.is_uncertain(payment, one) == belonging.is_uncertain(payment, documents, one)
  }
}

pub fn Links.of(payment: Payment, documents: [Document]) -> Links {
  claim are_links_of(payment, documents, result)
  claim every one: Document {
    result.is_link(payment, one) == belonging.is_link(payment, documents, one)
  }

  other_card_orders = OtherCardOrders.of(payment, documents)
  firm = FirmOrders.of(payment, other_card_orders, documents)
  Links { other_card_orders, reuse: Reuse.of(payment, firm, documents) }
}

pub fn Links.is_link(self, payment: Payment, document: Document) -> Bool {
  claim if result {
    belonging.names_both(payment, document) and document.details is not :refund(_)
  }

  names_both(payment, document)
    and document.details is not :refund(_)
    and not @other_card_orders.is_other_cards_receipt(payment, document)
    and not @reuse.is_uncertain(payment, document)
}

fn names_both(payment: Payment, document: Document) -> Bool {
  claim result == belonging.names_both(payment, document)

  names_transaction(document)
    and document.purchase.order is not none
    and contradiction(payment, document) is none
}

// The orders that other cards paid for on the payment's day, under its transaction number.
type OtherCardOrders { orders: Set<Text> }

fn OtherCardOrders.of(payment: Payment, documents: [Document]) -> OtherCardOrders {
  claim every one: Document {
    result.is_other_cards_receipt(payment, one)
      == belonging.is_other_cards_receipt(payment, documents, one)
  }

  OtherCardOrders { orders: Set.of(documents.filter_map(one => other_cards_order(payment, one))) }
}

fn other_cards_order(payment: Payment, document: Document) -> Text? {
  :terminal(record) = document.details else return none
  if not record.approved or contradiction(payment, document) != :other_card { return none }
  if document.purchase.transaction is none or document.date != payment.date { return none }
  try document.purchase.order
}

fn OtherCardOrders.is_other_cards_receipt(self, payment: Payment, document: Document) -> Bool {
  document.details is :receipt(_)
    and payment.order is none
    and document.purchase.card is none
    and names_both(payment, document)
    and document.purchase.order is some(order)
    and @orders.has(order)
}

// The orders that the links give. Parcels are left out, since whether one is a link depends on
// whether the number was reused, and that depends on these.
type FirmOrders { first: Name?, has_several: Bool }

spec fn are_firm_orders_of(payment: Payment, documents: [Document], firm: FirmOrders) -> Bool {
  every one: Document {
    firm.differs_from_link(one) == belonging.differs_from_link(payment, documents, one)
  }
}

fn FirmOrders.of(payment: Payment, others: OtherCardOrders, documents: [Document]) -> FirmOrders {
  proved require every one in documents {
    others.is_other_cards_receipt(payment, one)
      == belonging.is_other_cards_receipt(payment, documents, one)
  }

  claim are_firm_orders_of(payment, documents, result)

  first = documents.first_where(link => is_firm_link(payment, others, link))?.purchase.order
  has_several =
    documents.any(link => is_firm_link(payment, others, link) and link.purchase.order != first)
  FirmOrders { first, has_several }
}

fn is_firm_link(payment: Payment, others: OtherCardOrders, document: Document) -> Bool {
  claim every documents: [Document] {
    if others.is_other_cards_receipt(payment, document)
        == belonging.is_other_cards_receipt(payment, documents, document) {
      result == belonging.is_firm_link(payment, documents, document)
    }
  }

  document.details is not :refund(_) | :delivery(_)
    and names_both(payment, document)
    and not others.is_other_cards_receipt(payment, document)
}

fn FirmOrders.differs_from_link(self, document: Document) -> Bool {
  order = document.purchase.order
  order is not none and @first is not none and (@has_several or order != @first)
}
