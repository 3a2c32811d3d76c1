// Gathers what the shop's approved terminal records show of its other transactions.
part of matching

// Terminals reuse numbers, so it takes the day as well to tell one transaction from another.
type DatedTransaction { number: Name?, day: time.Date }

fn dated(document: Document) -> DatedTransaction {
  DatedTransaction { number: document.purchase.transaction, day: document.date }
}

fn dated_payment(listed: ListedPayment) -> DatedTransaction {
  DatedTransaction { number: listed.transaction, day: listed.date }
}

fn is_approved_elsewhere(payment: Payment, document: Document) -> Bool {
  claim result == belonging.is_approved_elsewhere(payment, document)

  document.details is :terminal(record)
    and record.approved
    and contradiction(payment, document) == :other_transaction
}

// The shop's other transactions that were approved with no order.
type Orderless = Set<DatedTransaction>

spec fn is_orderless_of(payment: Payment, documents: [Document], orderless: Orderless) -> Bool {
  every key: DatedTransaction {
    orderless.has(key) == any one in documents {
      belonging.is_approved_elsewhere(payment, one)
        and one.purchase.order is none
        and key.number == one.purchase.transaction
        and key.day == one.date
    }
  }
}

fn find_orderless(payment: Payment, documents: [Document]) -> Orderless {
  claim is_orderless_of(payment, documents, result)

  var orderless = Set<DatedTransaction>()
  for at, other in documents {
    invariant is_orderless_of(payment, documents[..at], orderless)

    if other.purchase.order is none and is_approved_elsewhere(payment, other) {
      _ = orderless.add(dated(other))
    }
  }

  orderless
}

// The shop's transactions that were approved only on other cards than the payment's.
type OtherCards = Set<DatedTransaction>

fn find_other_cards(payment: Payment, documents: [Document]) -> OtherCards {
  claim every key: DatedTransaction {
    result.has(key) == belonging.was_on_other_cards(payment, documents, key.number, key.day)
  }

  var on_card = OtherCards(), elsewhere = OtherCards()
  for at, other in documents {
    invariant every key: DatedTransaction {
      on_card.has(key)
        == (key.number is not none and any one in documents[..at] {
          belonging.is_approved_on_card(payment, one)
            and one.purchase.transaction == key.number
            and one.date == key.day
        })
    }

    invariant every key: DatedTransaction {
      elsewhere.has(key)
        == (key.number is not none and any one in documents[..at] {
          belonging.is_approved_on_other_card(payment, one)
            and one.purchase.transaction == key.number
            and one.date == key.day
        })
    }

    :terminal(record) = other.details else continue
    stated = other.purchase
    if not record.approved or stated.merchant != payment.merchant { continue }
    if stated.transaction is none or stated.card is none { continue }
    key = dated(other)
    _ = if stated.card == payment.card { on_card.add(key) } else { elsewhere.add(key) }
  }

  elsewhere.difference(on_card)
}
