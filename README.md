# Card dispute evidence

Judges whether a shop has grounds to contest a disputed card payment. It takes the dispute, the shop's terminal records, receipts, refunds, delivery records and order records, and your evidence rules. It finds the documents that concern the purchase, says who is liable for the way the card was read, and tests each defense. It recommends **contest**, **contest in part** or **accept**, with the documents to send.

## The command

    stet build
    tmp/main --rules examples/rules.json examples/missing-parcel.json

```text
Dispute CB-2041: Goods not received, 132.00 EUR
Recommendation: contest in part
  Refunded:  22.00 EUR
  Contested: 88.00 EUR
  Conceded:  22.00 EUR
Liable for the card read: the issuer, as the card's chip was read
Defenses:
  Goods were delivered (chosen): contests 88.00 EUR
  Goods were collected: nothing shows that the goods were handed over at the counter, or that the cardholder signed a receipt
Evidence to send:
  receipt-315: a receipt lists the goods; goods were delivered; the order was paid for by this payment
  refund-88: money was refunded
  parcel-A1: goods were delivered
Set aside:
  parcel-A2: the parcel wasn't delivered
  parcel-B1: it's for another order
```

`--json` prints the verdict as JSON. With no case file, it reads standard input. It exits with 0 for any verdict, 1 for invalid input, 2 for a wrong option or an unreadable file, and 3 if the output was lost.

## The library

Add it to your project with `stet add THIS_FOLDER shop/disputes`. [disputes.stet](disputes.stet) lists all that it offers.

```stet
import shop/disputes { Case, Recommendation, Rules }

pub fn advise(rules_json: Str, case_json: Str) -> Recommendation {
  verdict = disputes.judge(Rules.from_json(rules_json), Case.from_json(case_json))
  verdict.split.recommendation()
}
```

A `Case` and `Rules` can also be built directly. The library reads no files and no clock.

## A case

[examples/missing-parcel.json](examples/missing-parcel.json) has every kind of document but the order record, and [src/records.stet](src/records.stet) lists every field. Amounts are whole numbers of the currency's smallest unit, so 13200 is 132.00 EUR. Unknown fields are refused.

Each document has its own `id`, a `date`, its `details`, and a `purchase` that names the merchant and the transaction or order. A refund names the original payment's transaction, or else its order and card, as below. Documents of other purchases may be mixed in. [NOTES.md](NOTES.md) says how they're told apart, and how the amounts are worked out.

## A refund with a number of its own

Many terminals give a refund a new transaction number. Such a refund has to name the sale's `merchant`, `order` and `card`, be from the payment's day or later, and give no other currency:

```json
{
  "id": "refund-89", "date": "2026-11-09",
  "purchase": { "merchant": "harbor-pottery", "transaction": "T9", "order": "315", "card": "4242" },
  "details": { "kind": "refund", "amount": 1000, "status": "completed" }
}
```

It then counts like any refund, once it's completed, and casts no doubt on the order number. It's never a link, so the dispute or a usable link has to give the payment that order, and no link may give another. Without the order or the card, it's set aside as for another transaction.

It's also set aside if it could be another payment's:

- By its day, the records show another payment with its transaction number or its order, and not that it was on another card. NOTES.md lists what shows that. A payment that approved terminal records show only on other cards is never in the way, and nor are documents with its transaction and day and no card.
- The order record lists several payments, on whatever cards. If the refund names one of them, it's that payment's. Otherwise it's set aside as `payment_unknown`.

In those cases, enter it under the transaction that was refunded. A payment that isn't in the records goes unnoticed, and one slip that's entered twice, with two ids, counts as two refunds.

## Orders that span days and payments

If the shop invoiced ahead, took a deposit or handed the goods over later, add an order record. It's dated the day that the order was opened, names the order, and lists each payment once, none of them earlier:

```json
{
  "id": "sale-315", "date": "2026-10-20",
  "purchase": { "merchant": "harbor-pottery", "order": "315" },
  "details": {
    "kind": "order", "total": 10000,
    "payments": [
      { "transaction": "T0", "date": "2026-10-20", "amount": 3000 },
      { "transaction": "T1", "date": "2026-11-02", "amount": 7000 }
    ]
  }
}
```

It has to list the disputed payment's transaction and day, and two that fit refuse the case. For documents that name its order, from its date on:

- Receipts and parcels may be from any day up to the filing. They, and refunds, may name another listed payment, with any card.
- The other payments' terminal records are set aside, as `other_payment` in JSON, and cast no doubt. Nor do declined tries up to the last payment's day, or receipts from after the filing.
- With several payments, a refund has to name the transaction that it refunds, or it's set aside as `payment_unknown`.

Another listed payment's refund needn't name the order, from that payment's day on. It's set aside, though, if by its day an approved terminal record has that transaction with another day or order.

A receipt or a parcel for the whole order backs only what's left after the other payments. Their refunds make more room, and are listed as `other_refund` if they're needed, but never count as "Refunded". A receipt with this payment's transaction, for no more than the payment, is this payment's own. With several payments, for the goods on that receipt:

- No parcel or refund that names another payment counts.
- Parcels that name only the order go first to the goods on the other payments' receipts that their own parcels didn't deliver. Those receipts and parcels aren't listed for this, so the list alone may back more.
- They never back more than a `whole_order` parcel would.

The record is listed only if the rest would be judged otherwise without it, or has another payment's refund, and then comes first. The limits:

- If a deposit's and a balance's receipts list the same goods, add a receipt for the whole order.
- Another payment's goods go unnoticed in a parcel that names only the order, if its receipt is missing or set aside.
- A duplicate charge's refund has to name no goods, and no return number.
- Another sale with this order number and no transaction goes unnoticed.
- Disputes on two payments may each concede the same goods.
- If the order is in doubt, or shared by a document that the record doesn't account for, the record is set aside, and nothing in this section applies. A document that names the transaction may then back the whole payment.

## Order numbers

Unless an order record accounts for it, or it's a refund with a number of its own, any document that contradicts the payment casts doubt on its order number. So does an order record that doesn't list the payment. A parcel or a refund that names only that number is then set aside. Two kinds of document cast no such doubt, though they're set aside themselves, and are never listed, even as a link:

- A declined terminal record from the payment's day or earlier, whatever its transaction or card. But a try under another transaction does cast doubt if an approved terminal record with its merchant, transaction and day names no order.
- A reprint: a receipt that names the payment's transaction and order, has its amount as the total, and contradicts it only by a later date. It needs an `id` of its own.

The records can't always settle whose order a number is:

- Every other contradiction casts doubt, even if it's innocent. That includes an approved record of another transaction, a declined record from a later day, and a later receipt with another total or card.
- Another purchase with the same number goes unnoticed if it isn't in the records, or if only a declined try from the payment's day or earlier has the number. That's so even if the try was then approved on another day, or under a new transaction number or this payment's, on a record that names no order.
- If the dispute gives no order, and records of its transaction and day give two, neither is trusted, even if one record was declined.

Naming the payment's transaction on a refund or a parcel ties it, even if the order number is shared, so long as the transaction's isn't. But if the payment's records give two orders, a parcel that names either is still set aside.

A refund that names the transaction may give any order, such as its own return number, and is never a link. It's only taken for a typo if another of the shop's transactions was approved for that order, and the dispute or a link gives this payment a different one.

## Transaction numbers

Terminals reuse numbers. An approved terminal record that has the payment's merchant and transaction, but contradicts the payment, shows that the number is shared, unless it differs only in its day and has the payment's amount. Even then it does if it names an order, and a link other than a parcel gives another.

From that record's day on, a refund or a parcel that names the number is uncertain, unless it has the payment's card and the record has another. An uncertain document is no link. It's used only if it names the payment's order, and that order is neither in doubt nor shared. Otherwise it's set aside, as `transaction_shared` in JSON.

A receipt that fits the payment, and names its transaction and an order but no card, is another card's if an approved terminal record has its merchant, transaction, order and day, and another card. It's no link, and is set aside in the same words, unless the dispute gives the order. The limits:

- Any other receipt from another purchase with the same number and day is taken for this one's, unless it contradicts the payment. So is a terminal record.
- A shared number goes unnoticed if the other payment's approved record isn't in the case, or has the same amount and nothing but its day contradicts the payment. Its order gives it away only if the dispute, or a link other than a parcel, gives another.

**A refund that can't be tied to the payment is shown as set aside, and isn't counted.** So look for refunds under "Set aside" before you accept a dispute.

## Other limits

- A terminal record with no transaction is nobody's. Even if it has the order and says "keyed", it has no bearing on liability.
- The dispute's `already_paid_order` is compared exactly. If it says "#315", a receipt for "315" is for a separate order.
- A reprint that keeps its original's `id` refuses the case.
- A parcel may match any one of the purchase's receipts, though another gives a different address.
- Addresses match apart from case, spacing, commas, periods, and accents on Latin and Greek letters. "ø" and "ł" are letters of their own.

## The rules

Each dispute reason lists its defenses, and each defense lists requirements that all have to be met. [examples/rules.json](examples/rules.json) is an illustration, and not any card network's rules.

| Requirement | Met by |
|-|-|
| `approved` | an approved terminal record |
| `issuer_liable` | one with a chip or contactless read, a fallback swipe at a chip terminal, or a swipe of a card that has no chip |
| `cardholder_verified` | one with a PIN or an unlocked device |
| `receipt` | any receipt |
| `itemized_receipt` | one with priced `lines` |
| `signed_receipt`, `final_sale`, `handed_over` | one that's marked `signed`, `final_sale` or `handed_over` |
| `separate_order` | one for another order than the dispute's `already_paid_order` |
| `amount_due` | an order record with several payments, valued as a receipt for the whole order |
| `delivered`, `signed_delivery` | delivered parcels, or those that were signed for. An itemized receipt prices their contents |

Every reason also requires proof of a `refund` or an `other_refund` that's claimed, a `link` to the payment for any document that goes by its order number or relies on the order record, and a receipt with a parcel's `address` if the list would otherwise have only receipts for other addresses. If another payment's receipt is listed, and the list alone would back less without that payment's parcels, they're listed too, as `delivered`.

## What's proved

Which documents are used:

- A well-formed case is refused only if a document's id is repeated, two order records fit, or the rules don't have its reason exactly once.
- Every document that a defense is tested on, or that's listed, fits the disputed payment. It contradicts nothing about it, apart from a refund's order or its own number, and what a usable order record allows.
- Each of those names the payment's transaction, or an order that the case ties to the payment, and that number is free of doubt, as "Order numbers" and "Transaction numbers" say. A refund with a number of its own, or another listed payment's with no order, is held only to the conditions in its own section.
- Exactly the documents that NOTES.md allows are used, and every other is shown as set aside. So no declined record, reprint, unfinished refund, or late or undelivered parcel is used, nor a parcel for another address than the usable receipts give.
- If a receipt names the payment's transaction, contradicts nothing about it, isn't another card's and has an address, then a parcel is used only if it went there, or to another receipt's address. That holds even if the receipt was set aside for doubt about its order.
- A receipt is never used if an approved terminal record has the payment's transaction, the receipt's order and day, and another card, unless the receipt has the payment's card or the dispute gives the order.
- A document that names only an order number is never used if another of the shop's transactions was approved for that order, unless a usable order record lists that transaction. The order has to be on the approved terminal record or, if that has none, on another document with its transaction and day, other than a refund with a number of its own.
- A parcel or a refund that names only the payment's transaction, with no order or card, is never used from the day of a record that shows the number is shared.
- A refund that names another transaction and no order is used only if a usable order record lists each approval of that number up to the refund's day, and none is for another order.
- A refund under another number, which no usable order record lists, is used only if it has the payment's card and isn't from before the payment. It's never used if an approved terminal record of another transaction, from the refund's day or earlier, names the refund's number or order, unless that record has another card, or has none and that day's approvals of its transaction show only other cards.
- A refund that's taken under a number of its own makes no other document usable or unusable. That the reasons for setting them aside stay the same too is only tested. One that's set aside because another payment has its number can still cost the shop a parcel.
- Reprints, and declined tries under another transaction from the payment's day or earlier, change nothing in a verdict but the list of what's set aside, unless the try's transaction was approved that day on a record with no order. A receipt under a usable order record is no reprint. That they add only their own lines to it is only tested.

The amounts:

- The refunded, contested and conceded amounts add up to the disputed amount. "Accept" is recommended exactly when all of it is conceded, and "contest" when none is.
- Each defense contests exactly what NOTES.md says that the usable documents allow, with missing goods priced as it says. The one that contests most is chosen, and the first in a tie.
- Nothing is contested unless the listed documents meet each of that defense's requirements, and no more than they back, less any goods that they show were refunded from this payment.
- With a usable order record, a receipt or a parcel for the whole order backs only what's left after the other payments. With several payments, so do the goods on this payment's own receipt.
- Those goods count as delivered or refunded only by documents that name this payment, or by what's left in parcels that name only the order, after the other payments' undelivered goods. That's worked out from all the usable documents, whichever are listed.
- "Refunded" counts only completed refunds that name this payment, name no transaction, or have a number of their own. With a usable order record of several payments, they have to name this one. None counts twice, or for another payment too.
- A completed refund that names the payment's transaction, and otherwise fits it, is counted whatever its order, unless an approved terminal record that names a transaction, and contradicts the payment, has either number.
- So is one with another number, the payment's card and an order that the dispute or a usable link gives, if it otherwise fits and the case has no other sale's documents. Beside other sales, only the next line is proved.
- Every completed refund that NOTES.md ties to the purchase is used, unless it needs a link and none is usable.
- A dispute is never accepted if this payment's usable refunds come to more than the issuer deducted. If anything is conceded, it and those refunds never add up to more than the payment. A refund that's set aside has neither protection.

The list:

- Every listed document supports a requirement of the chosen defense, which is one that the rules give for the dispute's reason, or is a refund, a link, a receipt with a listed parcel's address, or another payment's delivered parcel under a defense that needs a delivery.
- The list names no document twice, and gives the same amounts as all the usable documents. A document with only an order number, or a refund with a number of its own, has a link for that number listed too, unless the dispute gives it. If a listed receipt has an address, every listed parcel matches a listed receipt.
- Apart from the order record, and another payment's parcels beside its receipt, no one document can be left out without losing one of those three things. Any other link is listed only if a listed document needs it, and a document that's only a link is the only link. No refund or uncertain parcel is listed as one.
- If the order record is listed, it comes first, as the only link. It's always listed if another payment's refund is. If it's usable and left out, the list loses no document when it's judged alone, and the chosen defense gives the same amounts.

Liability:

- The issuer is called liable exactly when there's a usable terminal record, and it has one of the readings that the table gives for `issuer_liable`.
- No part of a verdict calls the issuer liable if an approved record of the payment shows a keyed number, or a chip card swiped without trying its chip. That holds even if the record was set aside for a conflict, or for doubt about its order.

Where the proofs stop:

- They're about `judge`, for calls that return. That it never panics is only tested.
- A document that fits the payment can still be another purchase's. The proofs hold it to the rules in NOTES.md, which miss some cases, such as a receipt with the same transaction number and day and no order, or a refund for a second payment whose records don't clearly name the order. They also take documents with different ids to be different refunds or parcels. [REVIEWS.md](REVIEWS.md) has examples.
- They hold the code to plain definitions, mainly in [src/belonging.stet](src/belonging.stet), [src/usability.stet](src/usability.stet), [src/backing.stet](src/backing.stet), [src/goods.stet](src/goods.stet), [src/sales.stet](src/sales.stet) and [src/amounts.stet](src/amounts.stet). That those say what NOTES.md does is only tested, against a separate model.
- They compare addresses as the code does. Which spellings are the same address is only tested.
- A record that contradicts the payment, as by its day or its card, is taken for another purchase's, even if it names the transaction. It has no effect on liability.
- The list isn't always the shortest possible, and a later defense that ties may need fewer documents.

## What's only tested

- That verdicts match a plain model, on generated cases with every requirement, up to three defenses, addresses, shared numbers, order records and refunds with numbers of their own.
- That such a refund takes the same place in the list as one that names only the order.
- That disputes on all of an order's payments never contest more than arrived, if each has its own receipt.
- That judging just the listed documents sets none aside, and gives the same amounts again. If another payment's goods weren't all delivered by its own parcels, it may contest more, but never less.
- That the order record is listed only if it's needed, and that the rest are then in the case's order.
- The reason that's given for setting a document aside, and which of a party's explanations is given for liability.
- Reading JSON, writing the verdict as text or JSON, with one defense marked as chosen, the command, and adding the library to another project.

## What's checked at run time

Ranges, and the other rules on a case's fields, are checked as it's read or built. Running totals of goods are checked for overflow.

Time grows in step with the archive, and with the square of the disputed purchase's own documents. An archive of 100,000 takes under 2 seconds, one purchase with 10,000 parcels takes 13, and an order with 10,000 payments and a refund for each takes 2. An order with 5,000 payments, a receipt for each and 10,000 parcels takes 23. It's slower if the list has to be chosen again, as for a parcel's address: about twice for one address, and 5 seconds for 2,000 parcels that each have a receipt and an address of their own, or three times that if the addresses aren't ASCII. Each itemized receipt is priced afresh, so 500 parcels with 500 receipts of 500 lines take 8 seconds.
