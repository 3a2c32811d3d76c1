# Notes

## Rules that must always hold
1. A defense never relies on a document belonging to another purchase. So none of these is ever used:
   - A parcel or a refund that names only an order number, if the records show that another of the shop's payments was approved for that number, unless the order record lists that payment.
   - A parcel or a refund that names only a shared transaction number, from the other payment's day on.
   - A receipt that the records show is another card's sale.
2. Refunded, contested and conceded amounts add up exactly to the disputed amount.
3. Every document in the recommended list supports a requirement for that dispute's reason.
4. A shop is never told to contest more than the listed documents back up.
5. A shop is never told to give back more than it was paid, or to accept a dispute that it has refunded. A refund that can't be tied to the payment is shown as set aside, and isn't counted. A completed refund that names the payment's transaction, and otherwise fits it, is counted whatever its order, unless another approved payment has either number.
6. The card's issuer is never called liable for a keyed number, or for a chip card that the shop chose to swipe. That's judged by the records that fit the payment.
7. A declined try under another transaction, from the payment's day or earlier, or a reprint with an id of its own, changes nothing in a verdict except to add its own line to those set aside. The exception is a try whose transaction went through: if an approved terminal record with its merchant, transaction and day names no order, the try casts doubt on its order number. "Order records" below says which receipts are no reprints, and which tries get more grace.
8. With a usable order record, what the order's other payments paid for never defends this payment. A document for the whole order never defends money that they already covered, and goods that the records show one of them paid for never defend this payment's own receipt.
9. A refund counts as "Refunded" only if it's completed and isn't another payment's, and it counts once. Refunds are told apart by id, so two with the same transaction number both count.
10. A refund that's taken under a number of its own never causes another document to be set aside.

## Other rules
Matching documents:
- Merchants, transactions, orders and items are compared exactly. A document with no currency is taken to be in the payment's.
- Terminal records and receipts are from the payment's day. Refunds and deliveries are from that day or later. An order record widens this, as below.
- A different amount doesn't make a document another purchase's, since the amount may be what's disputed.
- A terminal record with no transaction is nobody's. It's set aside and has no bearing on liability. It casts doubt on its order number only if it contradicts the payment.
- A link is a document that fits the payment, and names both its transaction and an order. A refund is never one, and nor is an uncertain parcel or another card's receipt. A declined record can be one, though it's never listed.
- The payment's order is the one that the dispute gives, or else the one that its links give, even those that are set aside. If they give two, the order is in doubt, and every document that names an order is set aside, but for the refunds of the next line.
- A refund that names the payment's transaction, and otherwise fits it, is this purchase's whatever order it names. The exception is a likely typo: an approved terminal record of another of the shop's transactions has the refund's order, and the dispute or a link gives a different one. That refund is set aside as for another order.
- An approved terminal record with the payment's merchant and transaction that contradicts the payment shows that the number is shared, unless it differs only in its day and has the payment's amount. Even then it does if it names an order, and a link other than a parcel gives another. Either way it's set aside, and has no bearing on liability.
- A receipt is another card's if it fits the payment, names its transaction and an order but no card, and an approved terminal record has its merchant, transaction, order and day, and another card. It's set aside for its shared transaction number. That doesn't apply if the dispute gives the order.
- A refund or a parcel that names a shared number is uncertain if it's from such a record's day or later. A record with another card doesn't count against a document with the payment's card.
- An uncertain document is used only if it names the payment's order, and that order is neither in doubt nor shared. It then needs no link in the list. Otherwise it's set aside for its shared transaction number, unless it contradicts the payment, as by another order than the dispute gives. This outranks the rule on a refund's order.
- A document with only an order number is set aside if the merchant has that number on a document that contradicts the payment, or if all that links it was set aside.
- A declined terminal record from the payment's day or earlier casts no such doubt, whatever its transaction, card or currency, but for the exception in rule 7, which a try under the payment's own number never meets. Nor does a reprint: a receipt that names the payment's transaction and order, has its amount as the total, and contradicts it only by a later date. Both are still set aside.
- A repeated document id refuses the case, even on a reprint, as does a reason that the rules lack or have twice.

Refunds with a number of their own:
- A refund has a number of its own if it names another transaction, the payment's merchant and card, and no other currency, is from the payment's day or later, and no other payment has that number.
- One whose number is another payment's is judged as that transaction's, so it casts doubt on its order number unless the order record lists that payment.
- One with a number of its own casts no doubt on its order number. It's this payment's if it names the payment's order, and no other payment has that order. It then counts, needs a link and is listed just like a refund that names only the order.
- Otherwise it's set aside as for another transaction, or, if it names the order of a usable record of several payments, as not saying which was refunded, whatever their cards.
- Here another payment has the numbers on any of these documents of the shop's, if it's from the refund's day or earlier:
  - An approved terminal record that contradicts the payment, unless it has another card, or has the payment's transaction and doesn't show that it's shared.
  - A receipt that names another transaction, unless it has another card.
  - An order record that lists another payment, whether or not it's usable. Its listed transactions count too.
  - A declined try, a parcel or a refund that names an order, if its transaction went through as in rule 7.
- But a payment is on other cards if the approved terminal records with its transaction and day show another card, and none shows this payment's. One with no card doesn't change that. It then never stands in the refund's way, and nor do documents with its transaction and day and no card, an order record of that one payment, or what only went through by it. A receipt or an order record with this payment's card still does, as does an order record of several payments.

Order records:
- An order record is invalid if it names no order, has no payments, repeats a transaction, or has a payment before its own date.
- It fits if it lists the payment's transaction and day, and contradicts the payment only by an earlier date, if at all. It's then a link. Two that fit refuse the case.
- Any other casts doubt on its order number. It's set aside for its contradiction, dates apart, or else because nothing ties it to the payment.
- If the order is in doubt, or shared even under the next lines, the record is set aside for that reason, and changes no other rule. It's still a link.
- Otherwise, for the shop's documents that name its order, from its date on:
  - Receipts and parcels may precede or follow the payment, so such a receipt is no reprint. A receipt from after the filing is set aside for its date, which casts no doubt.
  - Receipts, parcels and refunds may name another listed transaction, and then any card. Such a refund may precede the payment that it names.
  - A terminal record with another listed payment's transaction and day is set aside as that payment's, whatever else it says. It casts no doubt, and has no bearing on liability.
  - The grace for declined tries runs to the last listed payment's day.
  - With several payments, a refund that names no transaction is set aside for that, whatever else it says. It casts no doubt.
- With a usable record, a refund that names another listed transaction and no order, from that payment's day on, and no other merchant or currency, is judged as if it named the record's order. It stays set aside if, by its day, an approved terminal record of the shop's has that transaction with another day or order than the record gives.

Weighing them:
- Proof of a refund is a requirement of every reason, whatever the rules list. So a full refund gives "contest", and a partial one at least "contest in part".
- A link from an order number to the payment is a requirement of every reason too. It's listed when another listed document has only that number.
- So is a receipt with a listed parcel's address, if the list would otherwise have only receipts for other addresses.
- So is another payment's refund, if the amounts depend on it.
- So are the parcels of another payment whose receipt is listed, if the list alone would otherwise back less. They're listed as `delivered`, even if they're unsigned and the defense needs a signature.
- The order record is listed only if the rest of the list, judged without it, would lose a document or give other amounts, under the chosen defense or a better one, or if another payment's refund is listed. No other document is listed just to stand in for it as the link. It comes first, as the only link, with the rest in the case's order.
- "Charged twice" is defended from this purchase's own documents. The dispute names the order that was already paid, and this purchase's receipt has to be for another. The two are compared exactly, so "#315" is another order than "315". Or else an order record with several payments shows that the amount was due.
- Liability for the card read is one fixed table, after the usual chip liability shift. The supplied rules only say for which reasons it matters. Online payments and 3-D Secure aren't covered.
- Declined terminal records are set aside, and so are approved ones that disagree on how the card was read. With none left, liability is unknown.
- A parcel counts if it was delivered by the day the dispute was filed. If any receipt has an address, the parcel may match any one of the purchase's receipts, and has to match one, apart from case, spacing, commas, periods, and accents on Latin and Greek letters. "،", "，" and "、" are commas, and "。" and "．" are periods. A gap between two digits does count, and so do other scripts' marks, and the stroke in a letter such as "ø" or "ł", so "Łódź" matches "ŁODZ", but not "LODZ". A receipt that only a declined record ties to the payment gives no address. One whose link was set aside for another reason, or that's a link to an order that's in doubt, gives its address only if no usable receipt has one. Any other receipt that's set aside gives none.
- A completed refund counts even if it came after the dispute.
- A terminal record or a receipt backs up to its own amount. Of several, the one that backs most is used.
- A parcel marked `whole_order` backs the whole payment. Otherwise parcels back the receipt's total, less the missing goods' share of it. An item that's on several lines is priced at their average. Fractions go to the cardholder.
- With an order record, receipts and the goods they price are valued against the sum of its payments, this one at the dispute's figure. A `whole_order` parcel is valued as a receipt for the record's total, and so is the record itself for `amount_due`.
- They back this payment only with what's left after the other payments. Those count as their sum, less their completed refunds' part that names no goods, never below 0. Goods that those refunds name count as refunded goods, but not on this payment's own receipt.
- A receipt that names the payment's transaction, with a total no higher than the payment, is this payment's own. Nothing is taken off its total for the other payments. But with a usable record of several payments, for the goods on it:
  - No document that names another payment counts them as delivered or refunded. That payment's `whole_order` parcel still backs what's left after the other payments, since no receipt prices it.
  - Parcels that name only the order go first to the goods on each other payment's usable receipts that its own usable parcels didn't deliver, signed for or not. Of one payment's receipts, each item's highest quantity is taken. Its `whole_order` parcel delivers them all, and a receipt that's set aside is as good as missing. None of these is listed for that, so the list alone may back more.
  - They never back more than a `whole_order` parcel would.
- A defense backs as much as its weakest requirement. Defenses aren't added together: the one that contests most is chosen, and the rules' first in a tie. If it's listed twice, only the first is marked as chosen.

Amounts:
- This payment's refunds count toward the disputed amount, up to all of it, except for the dispute's `deducted_refunds`. A deducted refund still makes up for what the defense doesn't back, so that field can't say that a refund was for another part of the payment.
- The shop concedes what the defense doesn't back, so a partial dispute is taken to be about that part.
- A refund that names goods makes up only for those goods. One that names none makes up for anything that isn't backed.
- Deadlines for filing and for answering aren't checked.
