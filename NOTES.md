# Notes

README.md gives the main rules, and the words that are used here.

## Rules that must always hold
1. A defense never relies on a document belonging to another purchase. So none of these is ever used:
   - A parcel or a refund that names only an order number, if the records show that another of the shop's payments was approved for that number, unless the order record lists that payment.
   - A parcel or a refund that names only a shared transaction number, from the other payment's day on.
   - A receipt that the records show is another card's sale.
2. Refunded, contested and conceded amounts add up exactly to the disputed amount.
3. Every document in the recommended list supports a requirement for that dispute's reason.
4. A shop is never told to contest more than the listed documents back up.
5. A shop is never told to give back more than it was paid, or to accept a dispute that it has refunded. A refund that can't be tied to the payment is shown as set aside, and isn't counted. A completed refund that names the payment's transaction, and otherwise fits it, is counted whatever its order, unless another approved payment has either number.
6. The card's issuer is never called liable for a keyed number, or for a chip card that the shop chose to swipe. That's judged by the records that fit the payment.
7. A declined try under another transaction, from the payment's day or earlier, or a reprint with an id of its own, changes nothing in a verdict except to add its own line to those set aside. The exception is a try that went through.
8. With a usable order record, what the order's other payments paid for never defends this payment. A document for the whole order never defends money that they already covered, and goods that the records show one of them paid for never defend this payment's own receipt.
9. A refund counts as "Refunded" only if it's completed and isn't another payment's, and it counts once. Refunds are told apart by id, so two with the same transaction number both count.
10. A refund that's taken under a number of its own never causes another document to be set aside.

## Other rules
Matching documents:
- Merchants, transactions, orders and items are compared exactly. A document with no currency is taken to be in the payment's.
- Terminal records and receipts fit only on the payment's day. Refunds and parcels fit from that day on.
- A different amount doesn't make a document another purchase's, since the amount may be what's disputed.
- A terminal record with no transaction is nobody's, and is set aside. It casts doubt on its order number only if it contradicts the payment.
- A refund is never a link, and nor is an uncertain parcel or another card's receipt. A declined record can be one, though it's never listed.
- Links that are set aside still give the payment its order. But a document with only an order number is set aside if all that links it was.
- An uncertain document that's used needs no link in the list. One that contradicts the payment, as by another order than the dispute gives, is set aside for that. Being uncertain outranks the rule that a refund may give any order.
- A refund that's taken for a typo is set aside as for another order.

What shows another payment, for a refund with a number of its own:
- Another payment has the numbers on any of these documents of the shop's:
  - An approved terminal record that contradicts the payment, unless it has another card, or has the payment's transaction and doesn't show that it's shared.
  - A receipt that names another transaction, unless it has another card.
  - An order record that lists another payment, whether or not it's usable. Its listed transactions count too.
  - A declined try, a parcel or a refund that names an order, if its transaction went through.
- But a payment is on other cards if the approved terminal records with its transaction and day show another card, and none shows this payment's. One with no card doesn't change that. It then never stands in the refund's way, and nor do documents with its transaction and day and no card, an order record of that one payment, or what only went through by it. A receipt or an order record with this payment's card still does, as does an order record of several payments.

Edge cases of an order record:
- Its own date may be before the payment's. One that doesn't fit casts doubt on its order number, and is set aside for its contradiction, dates apart, or else because nothing ties it to the payment.
- One that fits is still a link if it's set aside.
- A receipt that it lets in is no reprint. One from after the filing is set aside for its date, and casts no doubt.
- A refund that names the order and another listed payment may precede that payment.
- Another listed payment's terminal record, and a refund that names none of several payments, are set aside for that, whatever else they say.
- Another listed payment's refund with no order may give no other merchant or currency. It's set aside if, by its day, an approved terminal record of the shop's has that transaction with another day or order than the record gives.
- The record is listed only if the rest of the list, judged without it, would lose a document or give other amounts, under the chosen defense or a better one, or if another payment's refund is listed. No other document is listed just to stand in for it as the link.

Weighing the documents:
- A full refund gives "contest", and a partial one at least "contest in part". A completed refund counts even if it came after the dispute.
- "Charged twice" is defended from this purchase's own documents, by `separate_order` or `amount_due`.
- Liability for the card read is one fixed table, after the usual chip liability shift. The supplied rules only say for which reasons it matters. Online payments and 3-D Secure aren't covered.
- Approved terminal records that disagree on how the card was read are all set aside. With no usable terminal record, liability is unknown.
- A parcel counts if it was delivered by the day the dispute was filed. If any receipt has an address, the parcel has to match one.
- Addresses match apart from case, spacing, commas, periods, and accents on Latin and Greek letters. "،", "，" and "、" are commas, and "。" and "．" are periods. A gap between two digits does count, and so do other scripts' marks, and the stroke in a letter such as "ø" or "ł". So "Łódź" matches "ŁODZ", but not "LODZ".
- A receipt that only a declined record ties to the payment gives no address. One whose link was set aside for another reason, or that's a link to an order that's in doubt, gives its address only if no usable receipt has one. Any other receipt that's set aside gives none.
- A terminal record or a receipt backs up to its own amount. Of several, the one that backs most is used.
- Parcels that list their goods back the receipt's total, less the missing goods' share of it. If the total is above the payment, the payment still bears all of that share. An item that's on several lines is priced at their average. Fractions go to the cardholder.
- With an order record, receipts and the goods they price are valued against the sum of its payments, this one at the dispute's figure. A `whole_order` parcel is valued as a receipt for the record's total, and so is the record itself for `amount_due`.
- The other payments count as their sum, less their completed refunds' part that names no goods, never below 0. Goods that those refunds name count as refunded goods, but not on this payment's own receipt.
- What a payment awaits goes by its usable receipts, at each item's highest quantity, and by its usable parcels, signed for or not. Its `whole_order` parcel delivers them all. That parcel still backs this payment for what's left after the others, since no receipt prices it.
- A defense backs as much as its weakest requirement, and defenses aren't added together. If the chosen one is in the rules twice, only the first is marked as chosen.

Amounts:
- This payment's refunds count toward the disputed amount, up to all of it, except for the dispute's `deducted_refunds`. That field is only what the issuer already took off the amount. It can't say that a refund was for another part of the payment.
- The shop concedes what the defense doesn't back, so a partial dispute is taken to be about that part.
- A refund that names goods makes up only for those goods. One that names none makes up for anything that isn't backed.
- Deadlines for filing and for answering aren't checked.
