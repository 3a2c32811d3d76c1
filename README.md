# Card dispute evidence

When a cardholder asks to have a payment reversed, the shop has to accept that or contest it with evidence. This library, and the small command that drives it, judges which to do. You give it the dispute, the shop's documents and your evidence rules. It finds the documents that concern the purchase, says who is liable for the way the card was read, and tests each defense. It then recommends **contest**, **contest in part** or **accept**, and lists the documents to send.

## Judging a dispute

Run these two commands in this folder. In the example, one parcel arrived, one was lost, and one item was refunded.

    stet build
    tmp/main --rules examples/rules.json examples/missing-parcel.json

```text
Dispute CB-2041: Goods not received, 132.00 EUR
Recommendation: contest in part
  Refunded:  22.00 EUR
  Contested: 88.00 EUR
  Conceded:  22.00 EUR
Liable for the card read: the issuer, as the card's chip was read
Defenses:
  Goods were delivered (chosen): contests 88.00 EUR
  Goods were collected: nothing shows that the goods were handed over at the counter, or that the cardholder signed a receipt
Evidence to send:
  receipt-315: a receipt lists the goods; goods were delivered; the order was paid for by this payment
  refund-88: money was refunded
  parcel-A1: goods were delivered
Set aside:
  parcel-A2: the parcel wasn't delivered
  parcel-B1: it's for another order
```

Add `--json` to get the verdict as JSON. With no case file, the command reads standard input. It exits with 0 for any verdict, 1 for invalid input, 2 for a wrong option or an unreadable file, and 3 if the output was lost.

To write your own case, start from [examples/missing-parcel.json](examples/missing-parcel.json). [src/records.stet](src/records.stet) lists every field, and any other field is refused. Amounts are whole numbers of the currency's smallest unit, so 13200 is 132.00 EUR. Each document has an `id`, a `date`, its `details`, and a `purchase` that names the merchant and the transaction or order. Documents of other purchases may be mixed in.

**Look for refunds under "Set aside" before you accept a dispute.** A refund that can't be tied to the payment isn't counted. [Limits](#limits) says when the advice can be wrong.

## Using the library

Add it to your project with `stet add THIS_FOLDER shop/disputes`. [disputes.stet](disputes.stet) lists all that it offers.

```stet
import shop/disputes { Case, Recommendation, Rules }

pub fn advise(rules_json: Str, case_json: Str) -> Recommendation {
  verdict = disputes.judge(Rules.from_json(rules_json), Case.from_json(case_json))
  verdict.split.recommendation()
}
```

A `Case` and `Rules` can also be built directly. The library reads no files and no clock.

## The words on this page

- A **document** is a terminal record, a receipt, a refund, a parcel's delivery record, or an **order record**, which lists all the payments for one order.
- A document **fits** the payment if it doesn't contradict its merchant, transaction, card, currency or day, or an order that the dispute gives.
- A **link** is a document that fits the payment and names both its transaction and an order. It shows which order was paid for, so that a parcel that names only that order can be used.
- A document is **usable** if it's tied to this purchase and can prove something. A declined terminal record, an unfinished refund and a lost parcel can't. Every other document is **set aside**, with the reason.
- A document **backs** the part of the payment that it accounts for. **The list** is the evidence to send.

## What's proved

The compiler proves these things of every verdict that `judge` returns. [src/promises.stet](src/promises.stet) and [src/usability.stet](src/usability.stet) have the exact claims.

- A well-formed case is refused only if a document's id is repeated, two order records fit, or the rules don't have its reason exactly once.
- Defenses are tested only on usable documents, and only those are listed. Exactly the documents that the rules below and in [NOTES.md](NOTES.md) allow are usable, and every other is shown as set aside.
- A parcel or a refund that names only an order number is never used if another of the shop's transactions was approved for that order, unless a usable order record lists it. One that names only the transaction is never used from the day of a record that shows that the number is shared. Nor is a receipt that the records show is another card's.
- The refunded, contested and conceded amounts add up to the disputed amount. "Accept" is recommended exactly when all of it is conceded, and "contest" when none is.
- Each defense contests exactly what the usable documents allow. The one that contests most is chosen, and the first in a tie.
- Nothing is contested unless the listed documents meet each requirement of that defense. No more is contested than they back, less any goods that they show were refunded from this payment.
- With a usable order record, a receipt or a parcel for the whole order backs only what's left after the other payments. With several payments, the goods on this payment's own receipt are made up only by documents that name this payment, or by what the other payments leave in parcels that name only the order.
- "Refunded" counts each completed, usable refund of this payment once, and no other payment's. A dispute is never accepted if those refunds come to more than the issuer deducted. If anything is conceded, it and those refunds never add up to more than the payment.
- Every listed document supports a requirement of the dispute's reason, and none is listed twice. The list gives the same amounts as all the usable documents, and has the links and the addresses that it needs.
- No one document can be left out of the list, apart from the order record, and another payment's parcels beside its receipt. Such a parcel is spare only if another list, which has nothing to spare and would otherwise do, backs less when it's judged alone.
- A listed order record comes first, as the only link. If a usable one is left out, the list loses no document when it's judged alone, and the chosen defense gives the same amounts.
- The issuer is called liable exactly when a usable terminal record meets `issuer_liable`. It's never called liable if an approved record that fits the payment and names its transaction shows a keyed number, or a chip card that was swiped without trying its chip.
- Reprints, and declined tries under another transaction that cast no doubt, change nothing in a verdict but what's set aside. A refund that's taken under a number of its own makes no other document usable or unusable.

## What's only tested

- The proofs hold the code to plain definitions, mainly in belonging.stet, usability.stet, backing.stet, goods.stet, counts.stet, sales.stet, amounts.stet and sufficiency.stet. That those say what these pages do is tested against a separate model, on generated cases.
- That `judge` never panics is only tested. The ranges of a case's fields are checked as it's read or built, and running totals are checked for overflow.
- Tests show that the list, judged alone, sets nothing aside and gives the same amounts. If another payment's own parcels didn't deliver all of its goods, it may contest more, but never less.
- They show that the order record is listed only if it's needed, with the rest in the case's order, and that a refund with a number of its own takes the same place in the list as one that names only the order.
- They show that disputes on all of an order's payments never contest more than arrived, if each has its own receipt.
- They cover which spellings are the same address, the reason that's given for setting a document aside, that a reprint or a declined try adds only its own line there, and the explanation that's given for liability.
- They also cover reading JSON, writing the verdict, the command, and adding the library to another project.

## Limits

The proofs show that the rules are followed, but the records can't always show what happened. In the examples, T1 is the disputed payment's transaction.

### When a shop may be told to give back too much

A refund is set aside, and so may be paid a second time, in these cases:

- It went to a replacement card.
- It has another transaction number, and lacks the order or the card.
- It has a number of its own, and a credit note with that number, from its day or earlier, is entered as a receipt.
- It has a number of its own, and the order record lists a second payment, even a later one. Enter such a refund under the transaction that was refunded.
- It names only T1, and an earlier sale was approved under that number, however long ago.
- It names T1, and its return number is another sale's order number.

A sale's documents are set aside in these cases:

- A document with the order number contradicts the payment, however innocently. The next day's copy of the terminal record does, and so do a later declined try, a later receipt with another total, and a deposit's refund under a number of its own from before this payment. So does a refund, even a failed one, that has another card, another payment's number, or a new number and no card.
- The dispute dates the payment a day later than the shop does.
- The dispute gives no order, and records of its transaction and day give two, even if one was declined. That loses the terminal record too.
- Two approved terminal records differ in their reading, even if only in `verification`.

Too much is conceded in these cases, though the documents are there:

- A double charge was refunded, but there's no order record, or the refund names goods, or has a return number or a number of its own. It's the same if the record lists a first charge that was declined.
- A refund of an overcharge names goods, so it makes up only for those.
- The documents are for parts of the sale, as with two receipts, or with some goods collected and the rest shipped. They aren't added up, so add a receipt for the whole order. Do that too if a deposit's and a balance's receipts list the same goods.
- The order isn't paid off, and goods that aren't due yet count as missing.
- Two of an order's payments are disputed, and each concedes the same missing goods.
- The issuer deducted a refund whose document isn't in the case, so it's conceded again.
- Each missing item's price is rounded up twice. If three mugs are listed at 10.00 in all, and the total with tax is 12.00, one is priced at 4.01. That grows with the number of missing items.

### When a shop may be told to contest too much

Another purchase's document may be taken for this one's:

- Another sale with the same order number goes unnoticed if it isn't in the records, or if only a declined try from the payment's day or earlier has that number. That's so even if the try was then approved on another day, or under a new number or this payment's, on a record with no order. Under an order record, another sale that names no transaction goes unnoticed too.
- Another payment with the number T1 goes unnoticed if its approved record is missing, or differs only in its day and nothing gives its order away.
- Another purchase's receipt or terminal record with the same number and day is used unless it contradicts the payment, or the receipt is shown to be another card's.
- A parcel that names T1 and another customer's order is used if this sale's documents name no order.
- A refund under another number counts for this payment if the payment that it's really for isn't in the records by its day, or its records don't clearly name the order.

Too much is backed in these cases:

- A refund or a parcel is entered twice, with two ids, so it counts twice.
- A parcel is marked `whole_order`, so it backs everything, even beside a lost parcel.
- A parcel went to an old address. It may match any of the purchase's receipts, even if a later one gives a new address.
- Another payment's receipt is missing or set aside, so its goods go unnoticed in a parcel that names only the order.
- The order record is set aside, as when an old sale has its number. A document that names T1 may then back the whole payment, even a double charge.
- A signed receipt for the whole order backs more than this payment's own signed slip, and the higher one is used.
- A refund in `deducted_refunds` was for another part of the payment. If it names no goods, it still makes up for the disputed ones.
- `already_paid_order` is spelled another way. If it says "#315", a receipt for "315" is for a separate order, whatever an order record shows.
- The case has the shop's own failed refund. "Refund not received" is still contested as a final sale.
- A keyed terminal record has no transaction, or contradicts the payment, as by its day. It's ignored, so a chip record can leave the issuer liable.

### The list, and speed

The list isn't always the shortest possible, and a later defense that ties may need fewer documents. If it has to take in another payment's parcels, it's chosen afresh, and has all of that payment's parcels for as long as it has one of its receipts. It can then keep a receipt and a parcel that are only there for each other.

Time grows in step with the archive, and with the square of the disputed purchase's own documents. An archive of 100,000 takes under 2 seconds, and one purchase with 10,000 parcels takes 13. An order with 5,000 payments, a receipt for each and 10,000 parcels takes 23. It's slower if the list has to be chosen again for an address: 2,000 parcels that each have a receipt and an address of their own take 5 seconds, three times that if the addresses aren't ASCII, and over half a minute if each has its own payment too. Each itemized receipt is priced afresh, so 500 parcels with 500 receipts of 500 lines take 8 seconds.

## The finer rules

These are the rules that a shop needs for entering its documents. [NOTES.md](NOTES.md) has the edge cases, and says how the amounts are worked out.

### Evidence rules

Each dispute reason lists its defenses, and each defense lists requirements that all have to be met. [examples/rules.json](examples/rules.json) is an illustration, and not any card network's rules.

| Requirement | Met by |
|-|-|
| `approved` | an approved terminal record |
| `issuer_liable` | one with a chip or contactless read, a fallback swipe at a chip terminal, or a swipe of a card that has no chip |
| `cardholder_verified` | one with a PIN or an unlocked device |
| `receipt` | any receipt |
| `itemized_receipt` | one with priced `lines` |
| `signed_receipt`, `final_sale`, `handed_over` | one that's marked `signed`, `final_sale` or `handed_over` |
| `separate_order` | one for another order than the dispute's `already_paid_order` |
| `amount_due` | an order record with several payments, valued as a receipt for the whole order |
| `delivered`, `signed_delivery` | delivered parcels, or those that were signed for. An itemized receipt prices their contents |

Whatever its rules list, every reason also requires these:

- A `refund` of this payment is listed if it's claimed, and an `other_refund` of its order if the amounts depend on it.
- A `link` is listed if another listed document has only an order number that the dispute doesn't give, or relies on the order record.
- A receipt with a listed parcel's `address` is listed if the list would otherwise have only receipts for other addresses.
- If another payment's receipt is listed, and the list alone would otherwise back less, that payment's parcels are listed too. They count as `delivered`, even if they're unsigned and the defense needs a signature.

### Order numbers

The payment's order is the one that the dispute gives, or else the one that its links give. If they give two, the order is **in doubt**, and every document that names an order is set aside, apart from a refund that names the transaction.

A document of the shop's that has the payment's order number, but contradicts the payment, **casts doubt** on that number, and the order is then taken to be **shared**. A document that names only that number is set aside, so name the transaction on refunds and parcels where you can. Apart from those in the last two sections, two kinds of document are set aside themselves, but cast no doubt:

- A declined terminal record from the payment's day or earlier casts none, whatever its transaction, card or currency. The exception is a try under another transaction that **went through**, which means that an approved terminal record with its merchant, transaction and day names no order.
- A **reprint** casts none. It's a receipt that names the payment's transaction and order, has its amount as the total, and contradicts it only by a later date. It needs an `id` of its own, or the case is refused.

A refund that names the payment's transaction, and otherwise fits it, may give any order, such as its own return number. It's set aside as a typo only if another of the shop's transactions was approved for that order, and the dispute or a link gives this payment a different one.

### Transaction numbers

Terminals reuse numbers. An approved terminal record that has the payment's merchant and transaction, but contradicts the payment, shows that the number is **shared**. That isn't so if it differs only in its day and has the payment's amount, unless it names an order, and a link other than a parcel gives another.

From that record's day on, a refund or a parcel that names the number is **uncertain**, unless it has the payment's card and the record has another. It's used only if it names the payment's order, and that order is neither in doubt nor shared. Otherwise it's set aside, as `transaction_shared` in JSON.

A receipt that fits the payment, and names its transaction and an order but no card, is **another card's** if an approved terminal record has its merchant, transaction, order and day, and another card. It's set aside in the same words. That doesn't apply if the dispute gives the order.

### A refund with a number of its own

Many terminals give a refund a new transaction number. Such a refund has to name the sale's `merchant`, `order` and `card`, be from the payment's day or later, and give no other currency:

```json
{
  "id": "refund-89", "date": "2026-11-09",
  "purchase": { "merchant": "harbor-pottery", "transaction": "T9", "order": "315", "card": "4242" },
  "details": { "kind": "refund", "amount": 1000, "status": "completed" }
}
```

It casts no doubt, and is counted and listed like a refund that names only the order. So the dispute or a usable link has to give the payment that order, and no link may give another.

It's set aside as for another transaction if, by its day, the records show another payment with its number or its order, which may have been on this card. If it's the number that the other payment has, the refund is judged as that payment's, and may cast doubt after all.

### Orders that span days and payments

If the shop invoiced ahead, took a deposit or handed the goods over later, add an order record. It's dated the day that the order was opened, names the order, and lists one or more payments, each once and none of them earlier:

```json
{
  "id": "sale-315", "date": "2026-10-20",
  "purchase": { "merchant": "harbor-pottery", "order": "315" },
  "details": {
    "kind": "order", "total": 10000,
    "payments": [
      { "transaction": "T0", "date": "2026-10-20", "amount": 3000 },
      { "transaction": "T1", "date": "2026-11-02", "amount": 7000 }
    ]
  }
}
```

It fits only if it lists the disputed payment's transaction and day, and it's then a link. If its order is in doubt, or shared by a document that it doesn't account for, it's set aside, and changes no other rule. Otherwise these apply to the shop's documents that name its order, from its date on, and none of those that they cover casts doubt:

- Receipts and parcels may be from any day up to the filing. They, and refunds, may name another listed payment, and then any card.
- A terminal record with another listed payment's transaction and day is set aside, as `other_payment` in JSON. Declined tries may be from any day up to the last payment's, unless they went through.
- With several payments, whatever their cards, a refund has to name the transaction that it refunds, or it's set aside as `payment_unknown`.

Another listed payment's refund needn't name the order, from that payment's day on. It never counts as "Refunded", but it leaves more of the order's total for this payment.

A receipt or a parcel for the whole order backs only what's left after the other payments. A receipt with this payment's transaction, for no more than the payment, is this payment's **own**, and nothing is taken off its total. But with several payments, these apply to the goods on it:

- No parcel or refund that names another payment counts them as delivered or refunded.
- Parcels that name only the order go first to the goods that the other payments **await**, which are those on their receipts that their own parcels didn't deliver. Those receipts and parcels aren't listed for this, so the list alone may back more.
- They never back more than a `whole_order` parcel would.
