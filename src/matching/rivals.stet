// Tells a refund with a number of its own from another payment's.
part of matching

// The numbers of the shop's other payments that a refund to the payment's card could be for.
type Rivals { transactions: FirstDays, orders: FirstDays }

spec fn are_rivals_of(payment: Payment, documents: [Document], rivals: Rivals) -> Bool {
  every refund: Document {
    rivals.has_own_number(payment, refund) == belonging.has_own_number(payment, documents, refund)
      and rivals.has_rival(refund) == belonging.has_rival(payment, documents, refund)
  }
}

fn Rivals.of(payment: Payment, orderless: Orderless, documents: [Document]) -> Rivals {
  proved require is_orderless_of(payment, documents, orderless)
  claim are_rivals_of(payment, documents, result)

  other_cards = find_other_cards(payment, documents)
  var transactions = FirstDays.new(), orders = FirstDays.new()
  for at, document in documents {
    invariant every number: Name? {
      every day: time.Date {
        transactions.seen_by(number, day) == any one in documents[..at] {
          belonging.shows_rival(payment, documents, one)
            and one.date <= day
            and belonging.has_transaction(one, number)
        }
      }
    }

    invariant every number: Name? {
      every day: time.Date {
        orders.seen_by(number, day)
          == (number is not none and any one in documents[..at] {
            belonging.shows_rival(payment, documents, one)
              and one.date <= day
              and one.purchase.order == number
          })
      }
    }

    prove shows_rival(payment, orderless, other_cards, document)
      == belonging.shows_rival(payment, documents, document)
    if not shows_rival(payment, orderless, other_cards, document) { continue }
    orders.add(document.purchase.order, document.date)
    add_transactions(edit transactions, document)
  }

  Rivals { transactions, orders }
}

fn add_transactions(edit seen: FirstDays, document: Document) {
  claim every number: Name? {
    every day: time.Date {
      seen.seen_by(number, day)
        == ((old seen).seen_by(number, day)
          or (document.date <= day and belonging.has_transaction(document, number)))
    }
  }

  seen.add(document.purchase.transaction, document.date)
  :order(record) = document.details else return
  spec before = seen
  for at, listed in record.payments {
    invariant every number: Name? {
      every day: time.Date {
        seen.seen_by(number, day)
          == (before.seen_by(number, day)
            or (document.date <= day
              and any one in record.payments[..at] { number == one.transaction }))
      }
    }

    seen.add(listed.transaction, document.date)
  }
}

fn shows_rival(
  payment: Payment,
  orderless: Orderless,
  other_cards: OtherCards,
  document: Document,
) -> Bool {
  stated = document.purchase
  if stated.merchant != payment.merchant { return false }
  is_elsewhere = other_cards.has(dated(document))
  is_other_card = if stated.card is some(card) { card != payment.card } else { is_elsewhere }
  match document.details {
    :terminal(record) if record.approved => not is_other_card
      and if stated.transaction == payment.transaction {
        shares_transaction(payment, document, has_other_order: false)
      } else {
        contradiction(payment, document) is not none
      }
    :receipt(_) => not is_other_card and contradiction(payment, document) == :other_transaction
    :order(record) => record.payments.any(
      listed => (listed.transaction != payment.transaction or listed.date != payment.date)
        and (record.payments.size > 1
          or stated.card == payment.card
          or not other_cards.has(dated_payment(listed)))
    )
    :terminal(_) | :refund(_) | :delivery(_) =>
      stated.order is not none and orderless.has(dated(document)) and not is_elsewhere
  }
}

// Whether the document is a refund to the payment's card, under a number of its own.
fn Rivals.has_own_number(self, payment: Payment, document: Document) -> Bool {
  stated = document.purchase
  document.details is :refund(_)
    and contradiction(payment, document) == :other_transaction
    and stated.card == payment.card
    and (stated.currency is none or stated.currency == payment.currency)
    and document.date >= payment.date
    and not @transactions.seen_by(stated.transaction, document.date)
}

// Whether another payment had the refund's order by then.
fn Rivals.has_rival(self, refund: Document) -> Bool {
  @orders.seen_by(refund.purchase.order, refund.date)
}
