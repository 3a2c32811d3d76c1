# Reviews

Bugs 1 to 4 have since been fixed. So have two of the gaps: another customer's receipt, and a double charge whose refund names only its transaction.

## 2027-01-09, at 81f7585

Three bugs were found. All cases ran through the built command, with examples/rules.json.

Unless a case says otherwise, the dispute is `not_received`, filed on 1 December 2026, for all of payment T1: 100.00 EUR on 2 November, card 4242, with no order in the dispute. **The usual sale** is an approved terminal record (T1, order 315, card 4242), an itemized receipt for 100.00 (T1, order 315), and a `whole_order` parcel that was delivered on 5 November and names only order 315. Its verdict is "contest".

### Bug 1. One parcel defends two payments, so a lost shipment is contested in full

Four mugs are paid for and shipped two at a time. The second parcel is lost, and the second payment is disputed:

```json
{"dispute": {"id": "D1", "reason": "not_received", "filed": "2026-12-01", "amount": 2000,
  "payment": {"merchant": "shop", "transaction": "T1", "date": "2026-11-10", "card": "4242", "amount": 2000, "currency": "EUR"}},
 "documents": [
  {"id": "sale", "date": "2026-11-01", "purchase": {"merchant": "shop", "order": "315"},
   "details": {"kind": "order", "total": 4000, "payments": [
     {"transaction": "T0", "date": "2026-11-01", "amount": 2000}, {"transaction": "T1", "date": "2026-11-10", "amount": 2000}]}},
  {"id": "bill-0", "date": "2026-11-01", "purchase": {"merchant": "shop", "transaction": "T0", "order": "315"},
   "details": {"kind": "receipt", "total": 2000, "lines": [{"item": "mug", "quantity": 2, "amount": 2000}]}},
  {"id": "box-0", "date": "2026-11-03", "purchase": {"merchant": "shop", "transaction": "T0", "order": "315"},
   "details": {"kind": "delivery", "status": "delivered", "contents": {"items": [{"item": "mug", "quantity": 2}]}}},
  {"id": "bill-1", "date": "2026-11-10", "purchase": {"merchant": "shop", "transaction": "T1", "order": "315"},
   "details": {"kind": "receipt", "total": 2000, "lines": [{"item": "mug", "quantity": 2, "amount": 2000}]}},
  {"id": "box-1", "date": "2026-11-12", "purchase": {"merchant": "shop", "transaction": "T1", "order": "315"},
   "details": {"kind": "delivery", "status": "lost", "contents": {"items": [{"item": "mug", "quantity": 2}]}}}]}
```

- **Right:** accept, conceding 20.00. Only 20.00 of goods arrived, and T0 paid for those (NOTES.md rules 4 and 10). That's the answer without the order record.
- **Got:** contest 20.00, sending `sale`, `bill-1` and `box-0`, which is T0's parcel from a week before T1 was paid. A dispute of T0 is contested in full with `box-0` too, so 20.00 of goods defend 40.00.
- It's the same if the parcel names only the order, though README.md says that a parcel for the whole order backs only what's left after the other payments.
- So is a double charge. Let the record list T0 and T1 at 100.00 each for a total of 100.00, with the usual receipt. A parcel marked `whole_order` gives "accept", but the same parcel with its goods listed gives "contest 100.00".

NOTES.md does say that nothing is taken off the goods on this payment's own receipt, as the ticket for order records did. That line and rule 10 conflict here, and rule 10 is the one that has to hold.

### Bug 2. A payment on another card loses a refund with a number of its own, and the shop pays twice

Take the usual sale, and a completed refund of 100.00 from 9 November that names T9, order 315 and card 4242. Add any one of these:

- **a.** An approved terminal record of T9 from 9 November, for 5.00 on card 1111, with no order, as from the shop's second terminal.
- **b.** An approved terminal record of T9 from 1 March, for 5.00 on card 1111 and order 12, and its receipt (T9, order 12). The receipt names no card, like the one in examples/missing-parcel.json.
- **c.** An approved terminal record of T2 from 2 November, for 5.00 on card 1111 and order 315, and its receipt (T2, order 315, no card).

What happens:

- **Right:** contest, with 100.00 refunded. The refund has all that the ticket asks for, and the records show that the other payment was on another card, so it can't be that payment's. README.md sets it aside only if they don't show that, and for c, so does the second open question in NOTES.md. That's the answer if a's record is a day earlier, or if b or c has no receipt.
- **Got:** accept, with 0.00 refunded and 100.00 conceded. The refund is set aside as `other_transaction`, and the parcel as `order_shared`. With a refund of 10.00 all 100.00 is conceded too, which is the very fault that the ticket was to end.

NOTES.md's list of what shows another payment allows these answers, so it disagrees with README.md.

### Bug 3. Some addresses that differ only in a comma or in case don't match

Take the usual sale, with these as the receipt's `ship_to` and the parcel's `address`:

| Receipt | Parcel | Difference |
|-|-|-|
| `شارع 1، دبي` | `شارع 1 دبي` | the Arabic comma |
| `北京市，朝阳区1号` | `北京市朝阳区1号` | the Chinese comma |
| `Ερμού 1, Αθήνα` | `ΕΡΜΟΥ 1 ΑΘΗΝΑ` | Greek capitals, which are written without accents |

- **Right:** contest 100.00, since NOTES.md matches addresses "apart from case, spacing, commas and periods". That's the answer for the Chinese address with an ASCII comma.
- **Got:** accept, with the parcel set aside as `wrong_address`.

### Gaps for the owner to decide

README.md or NOTES.md allows each of these, and each was seen. In these, the shop contests with what may not be this payment's:

- **Another customer's receipt is sent.** T1 was also approved that day on card 1111, for order 400. The only receipt is that sale's (T1, order 400, signed and handed over). It's listed, and 100.00 is contested, though SPEC.md forbids another purchase's document.
- **A refund that could be for either of two payments counts for this one.** T2 was approved on 3 November on card 4242, on a record with no order. A parcel of 6 November names T2 and order 315. A refund (T9, order 315, card 4242) still counts as "Refunded". So does one that names T2 itself, if T2's record is missing, or is dated the day after the refund.
- **A slip that's entered twice counts twice,** even with the same number, day and amount. So does a refund that's entered under both T1 and T9, and so do a parcel's goods under two ids.
- **An old sale undoes an order record.** The double charge of bug 1, with a `whole_order` parcel that names T1, is accepted. Add last year's receipt for another order 315, and it's contested in full.
- **A parcel that names only T1 is used** though T1 was approved again before it arrived, if that was for the same amount, on a record with no card or order.
- **A keyed record is ignored** if it has no transaction, or is from the next day. The issuer is then called liable by the chip record.
- **"Charged twice" is contested in full** if `already_paid_order` is "#315" or "315 ", even beside an order record that shows order 315 was paid twice.
- **A `whole_order` parcel backs everything,** even beside a lost parcel with some of the goods.

In these, the shop is told to give back too much:

- **A full refund is set aside, and the dispute is accepted,** if:
  - it has its own number, and the order record lists a second payment, even one made after the refund;
  - it has its own number and no card. Even a failed one then takes the parcel with it;
  - it names T1 and card 4242, and its return number is an old sale's order number;
  - the shop charged twice and refunded the other charge, but has no order record. With one, that's so if the refund has its own number.
- **Two disputes concede the same goods.** With 40.00 missing from an order that was paid in two halves, each concedes 40.00.
- **A refund that the issuer deducted is conceded again** if its document isn't in the case: 10.00 of a dispute for 90.00, with 90.00 delivered.

### What else was tried

- 30,000 random cases, with order records, shared numbers, addresses, all requirements and 12-digit amounts. None panicked. Shuffling the documents changed no amount, the list gave the same amounts when judged alone, the order record was listed only if needed, and a pending refund with its own number changed no other document's reason.
- JSON that's cut short, doubled, deeply nested or has repeated or unknown fields, fractions and impossible dates: all refused. A byte order mark, line breaks in ids, a link, a folder, a full disk and piping the program into itself were all handled properly.
- An archive of 100,000 took 0.3 s, and 10,000 refunds with their own numbers 1.5 s. An order record whose payments each have a receipt, a parcel and an address of their own took 1 s for 500, 6 s for 1,000 and 36 s for 2,000. No small shop has such an order, so it isn't counted as a bug.

## 2027-01-09, second review, at f25ea9d

Two more bugs were found, one of them minor. The code hasn't changed since the review above, so its findings stand and aren't repeated. This one looked at the amounts, partial disputes, the other dispute reasons and the library. The dispute and the usual sale are as above, and the usual receipt has a teapot for 60.00 and four mugs for 40.00.

### Bug 4. Another payment's refund covers this payment's lost goods

Two mugs are paid for by T0, cancelled and refunded. T1 then pays for a teapot and two mugs. The teapot arrives, and the mugs are lost:

```json
{"dispute": {"id": "D1", "reason": "not_received", "filed": "2026-12-01", "amount": 8000,
  "payment": {"merchant": "shop", "transaction": "T1", "date": "2026-11-10", "card": "4242", "amount": 8000, "currency": "EUR"}},
 "documents": [
  {"id": "sale", "date": "2026-11-01", "purchase": {"merchant": "shop", "order": "315"},
   "details": {"kind": "order", "total": 10000, "payments": [
     {"transaction": "T0", "date": "2026-11-01", "amount": 2000}, {"transaction": "T1", "date": "2026-11-10", "amount": 8000}]}},
  {"id": "refund-0", "date": "2026-11-03", "purchase": {"merchant": "shop", "transaction": "T0", "order": "315"},
   "details": {"kind": "refund", "amount": 2000, "status": "completed", "items": [{"item": "mug", "amount": 2000}]}},
  {"id": "bill-1", "date": "2026-11-10", "purchase": {"merchant": "shop", "transaction": "T1", "order": "315"},
   "details": {"kind": "receipt", "total": 8000, "lines": [
     {"item": "teapot", "quantity": 1, "amount": 6000}, {"item": "mug", "quantity": 2, "amount": 2000}]}},
  {"id": "box-1", "date": "2026-11-12", "purchase": {"merchant": "shop", "transaction": "T1", "order": "315"},
   "details": {"kind": "delivery", "status": "delivered", "contents": {"items": [{"item": "teapot", "quantity": 1}]}}},
  {"id": "box-2", "date": "2026-11-12", "purchase": {"merchant": "shop", "transaction": "T1", "order": "315"},
   "details": {"kind": "delivery", "status": "lost", "contents": {"items": [{"item": "mug", "quantity": 2}]}}}]}
```

- **Right:** contest 60.00, and concede 20.00. The cardholder paid 100.00, and got 20.00 back and 60.00 of goods. That's the answer without the order record, or if the refund names no goods, or with one receipt for the whole order.
- **Got:** contest 80.00, sending `refund-0`, which is from a week before T1 was paid. A dispute of T0 counts the same refund as 20.00 "Refunded", so one refund answers for 40.00.

NOTES.md allows it ("even on a receipt that's this payment's alone"). But the ticket for order records says that such a receipt and its goods "are valued as today", when T0's refund didn't count, and the money doesn't add up. It's apart from bug 1, since no parcel is shared.

### Bug 5. Minor: missing goods are priced above their share, even if it's a whole number of cents

The payment and the dispute are for 12.00. The receipt (T1, order 315) has one line, three mugs for 10.00, and a total of 12.00 with tax. A parcel for order 315 delivered two mugs. A completed refund of 4.00 names T1, and the item "mug" for 4.00.

- **Right:** contest, with 4.00 refunded and 8.00 contested. The missing mug's share of the total is exactly 4.00, so there's no fraction to go to the cardholder.
- **Got:** contest in part, with 7.99 contested and 0.01 conceded. Without the refund, 4.01 is conceded.
- It grows with the receipt. With 40 items at 9.99, a total of 479.52 and 20 of them missing, 239.80 is conceded, where half is 239.76.

### More gaps for the owner to decide

README.md, NOTES.md or a ticket allows each of these, and each was seen. In these, the shop is told to give back too much:

- **A double charge that was refunded is accepted, even with an order record.** The record lists T0 and T1 at 100.00 each for a total of 100.00, T0 is refunded in full, and T1 is disputed as `duplicate`. That's contested if the refund names T0 and order 315, and no goods. All 100.00 is conceded:
  - if the refund also lists the goods, and then nothing is set aside to warn the shop;
  - if it names only T0, as the refund in examples/missing-parcel.json names only its transaction, or gives a return number;
  - if there's no refund because T0 was declined, as its terminal record shows.
- **Goods that aren't paid for yet count as missing.** Three crates cost 300.00, and the record lists two payments of 100.00. Two crates were delivered, and the second payment is conceded in full. Likewise with no record, a payment of 100.00, a receipt for 200.00 and 150.00 delivered, 50.00 is conceded. A test shows that this is meant, but NOTES.md's "the receipt's total, less the missing goods' share" reads as backing all of it.
- **An earlier approved sale with the number T1 loses a refund that names only T1,** even one from January 2025, on another card. A fully refunded dispute is accepted.
- **A deposit's refund with its own number, from before the balance was paid, loses the whole order.** With 5.00 refunded that way, a delivered balance of 70.00 goes from "contest" to "accept".
- **A day's difference loses the case.** The usual sale is accepted if its terminal record is repeated in the next day's batch, or if the dispute dates the payment a day later than the shop does.
- **Two chip records that differ only in `verification` are both set aside,** so `counterfeit` and `not_authorized` are accepted. So is `counterfeit` if a declined try under T1 that day names order 314 and no card.
- **An overcharge is paid back twice if its refund names the goods.** A mug is rung up twice, the signed receipt says 90.00, and 10.00 is refunded for "mug". `wrong_amount` concedes another 10.00.
- **Documents for parts of a sale aren't added up.** With all of it delivered, 40.00 is conceded if there are receipts for 60.00 and 40.00. So it is if the teapot was collected and the mugs were shipped.

In these, the shop contests what it may owe:

- **`deducted_refunds` doesn't keep a refund to another part of the payment,** though NOTES.md says that's how to say so. The teapot arrives chipped, and 40.00 is refunded with no goods named. The mugs are lost, and 40.00 is disputed, with `deducted_refunds` of 40.00. All of it is contested as delivered. That's right if the field means that the issuer took the refund off a claim for 80.00, so its two meanings conflict.
- **Another customer's parcel is sent,** and 100.00 contested:
  - if it names T1 and order 400, this sale's documents name no order, and the records show that order 400 was card 1111's, by a later receipt for T1 or an approved record of T2;
  - if this sale has an order record, and a sale of 20 November reuses order 315 with no transaction. Without the record, it's accepted.
- **A signed order outranks the payment's own signed slip.** After a deposit of 30.00 on a signed order for 100.00, T1's slip and the order record both say 30.00, and 70.00 is charged. `wrong_amount` is contested in full.
- **A parcel that went to the old address counts,** though a later receipt under the order record gives a new one.
- **"Refund not received" is contested in full as a final sale,** though the case has the shop's own failed refund of it.

### What else was tried

- 10,000 orders built from a known answer, with up to three payments, one receipt for the whole order, tax or a discount in whole cents, missing goods, refunds and partial disputes. All gave that answer, and the text agreed with the JSON. No amount changed for another merchant's copies of the documents, for giving the order in the dispute, or for moving all the dates. One more refund never raised what's conceded, and one more parcel never lowered what's contested.
- About 2,500 cases with one field of the wrong type, out of range, missing or unknown. Each invalid one was refused in one line, with exit code 1. So were UTF-16, bad UTF-8 and order numbers of Unicode spaces.
- 24 pairs of addresses, with digits in four scripts, found nothing beyond bug 3. Currencies with 0, 3 and 4 decimals print properly.
- The library, from another project: a case and rules built directly, a case written as JSON and read back, and a refusal.
- 730 daily payments with receipts and parcels to two addresses, a receipt of 20,000 lines, 100,000 other order records, and 100,000 records that reuse T1 each took under a second.
