// Finds the payment's order, and whether another purchase has that number too.
part of matching

// What a case's documents show about the payment's order number.
type Order = unknown | in_doubt | known(number: Name, is_shared: Bool)

spec fn is_order_of(payment: Payment, documents: [Document], order: Order) -> Bool {
  match order {
    :unknown => payment.order is none
      and not documents.any(link => belonging.is_link(payment, documents, link))
    :in_doubt => payment.order is none and any one in documents {
      any other in documents {
        belonging.is_link(payment, documents, one)
          and belonging.is_link(payment, documents, other)
          and one.purchase.order != other.purchase.order
      }
    }
    :known(number, is_shared) => belonging.was_for(payment, documents, number)
      and is_shared == belonging.is_used_elsewhere(payment, documents, number)
  }
}

fn find_order(
  payment: Payment,
  links: Links,
  orderless: Orderless,
  rivals: Rivals,
  record: Document?,
  documents: [Document],
) -> Order {
  proved require is_orderless_of(payment, documents, orderless)
  proved require are_rivals_of(payment, documents, rivals)
  proved require record == belonging.fitting_record(payment, documents)
  proved require every link in documents {
    links.is_link(payment, link) == belonging.is_link(payment, documents, link)
  }

  claim is_order_of(payment, documents, result)

  number = payment.order
    else documents.first_where(document => links.is_link(payment, document))?.purchase.order
    else return :unknown

  if documents.any(other => links.is_link(payment, other) and other.purchase.order != number) {
    return :in_doubt
  }

  prove every other in documents {
    if other.purchase.merchant == payment.merchant and other.purchase.order == number {
      orderless.has(dated(other)) == belonging.went_through(payment, documents, other)
    }
  }

  is_shared = documents.any(
    other => other.purchase.merchant == payment.merchant
      and other.purchase.order == number
      and not rivals.has_own_number(payment, other)
      and match role_under(payment, record, other) {
        none => suggests_another_sale(payment, other) or orderless.has(dated(other))
        some(:declined_try) => orderless.has(dated(other))
        some(:fits | :other_payment | :vague_refund) => false
      }
  )

  :known(number, is_shared)
}

// A document can contradict the payment and still come from the same sale.
fn suggests_another_sale(payment: Payment, document: Document) -> Bool {
  found = contradiction(payment, document) else return false
  match document.details {
    // Tries at a sale end when it's paid for, so one from a later day may be at another.
    :terminal(record) => record.approved or document.date > payment.date
    // This lets off a reprint. The date is checked last, so `wrong_date` means all else agrees.
    :receipt(receipt) => not (found == :wrong_date
      and document.date > payment.date
      and document.purchase.transaction == payment.transaction
      and receipt.total == payment.amount)
    :refund(_) | :delivery(_) | :order(_) => true
  }
}
