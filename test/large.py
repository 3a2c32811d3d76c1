#!/usr/bin/env python3
# Runs the built program on a shop's whole archive, in which the disputed order has many parcels.
import json
import os
import subprocess
import sys

other_purchases, parcels = map(int, sys.argv[1:] or [100_000, 500])
rules = os.path.join(os.path.dirname(__file__), "../examples/rules.json")


def document(name, purchase, details):
    return {"id": name, "date": "2026-03-10", "purchase": {"merchant": "shop", **purchase}, "details": details}


def parcel(name, order, item):
    contents = {"items": [{"item": item, "quantity": 1}]}
    return document(name, {"order": order}, {"kind": "delivery", "status": "delivered", "contents": contents})


# The last item is on the receipt, but in no parcel.
lines = [{"item": f"item-{n}", "quantity": 1, "amount": 100} for n in range(parcels + 1)]
total = 100 * len(lines)
documents = [parcel(f"other-{n}", f"order-{n}", f"item-{parcels}") for n in range(other_purchases)]
documents += [parcel(f"parcel-{n}", "ours", f"item-{n}") for n in range(parcels)]
documents.append(
    document("receipt", {"transaction": "T1", "order": "ours"}, {"kind": "receipt", "total": total, "lines": lines})
)

payment = {"merchant": "shop", "transaction": "T1", "date": "2026-03-10", "card": "4242", "amount": total, "currency": "EUR"}
dispute = {"id": "D1", "reason": "not_received", "filed": "2026-04-01", "amount": total, "payment": payment}


def check(listed, refunded=0):
    case = json.dumps({"dispute": dispute, "documents": documents}).encode()
    command = [os.environ["PROGRAM"], "--rules", rules, "--json"]
    verdict = json.loads(subprocess.run(command, input=case, stdout=subprocess.PIPE, check=True).stdout)
    contested = dispute["amount"] - refunded - 100
    assert (verdict["refunded"], verdict["contested"], verdict["conceded"]) == (refunded, contested, 100)
    assert len(verdict["evidence"]) == listed
    assert len(verdict["set_aside"]) == other_purchases


check(listed=parcels + 1)

# The parcels went to an address that only a second receipt gives, so that one is listed too.
documents[-1]["details"]["ship_to"] = "1 Elm St"
for sent in documents[:-1]:
    sent["details"]["address"] = "2 Oak St"
documents.append(document("moved", {"order": "ours"}, {"kind": "receipt", "total": total, "ship_to": "2 Oak St"}))
check(listed=parcels + 2)

# Many other payments reuse the transaction number, and many tries at the order were declined. The
# refunds have only return numbers, so they may be for those payments.
reading = {"method": "chip", "card_has_chip": True, "terminal_reads_chips": True, "verification": "pin"}
approved = {"kind": "terminal", "amount": 1, "approved": True, "reading": reading}
refund = {"kind": "refund", "amount": 0, "status": "completed"}
for n in range(other_purchases):
    purchase, details = [
        ({"transaction": "T1", "card": "1111"}, approved),
        ({"transaction": "T1", "order": f"return-{n}"}, refund),
        ({"transaction": f"try-{n}", "order": "ours"}, {**approved, "approved": False}),
        ({"transaction": f"sale-{n}"}, approved),
        ({"transaction": f"sale-{n}", "order": f"order-{n}"}, approved),
    ][n % 5]
    documents[n] = document(f"other-{n}", purchase, details)
check(listed=parcels + 2)

# The order was invoiced the month before, and paid for in many small parts besides this one. Each of
# those has its terminal record, and the tries at the order went on up to the last.
parts = [{"transaction": f"part-{n}", "date": "2026-03-20", "amount": 1} for n in range(parcels)]
listed = parts + [{"transaction": "T1", "date": "2026-03-10", "amount": total - parcels}]
record = document("sale", {"order": "ours"}, {"kind": "order", "total": total, "payments": listed})
for tried in documents[2:other_purchases:5]:
    tried["date"] = "2026-03-20"
for n, part in enumerate(parts):
    slip = document(f"other-{5 * n}", {"transaction": part["transaction"], "order": "ours"}, approved)
    documents[5 * n] = {**slip, "date": part["date"]}
documents.append(record)
for early in documents[-3:]:
    early["date"] = "2026-02-10"
documents[-3]["purchase"].pop("transaction")
payment["amount"] = dispute["amount"] = total - parcels
check(listed=parcels + 3)

# Instead, the order had one payment, and was refunded in many small parts. Each has a number of its
# own, which the terminal gave to a later payment too. The archive is all approved payments.
payment["amount"] = dispute["amount"] = total
documents = [document("slip", {"transaction": "T1", "order": "ours"}, approved)]
for n in range(other_purchases):
    sale = document(f"other-{n}", {"transaction": f"sale-{n}", "order": f"order-{n}"}, approved)
    documents.append({**sale, "date": "2026-03-11"})
for n in range(parcels):
    purchase = {"transaction": f"sale-{n}", "order": "ours", "card": "4242"}
    documents.append(document(f"back-{n}", purchase, {**refund, "amount": 100}))
check(listed=parcels + 1, refunded=total - 100)

# The order had many payments, each with a receipt for one mug, and this one was for all the rest.
# Every parcel names only the order, and one is missing. Each of the others had a cent refunded under
# its transaction alone. The archive's sales were on another card, and reuse this payment's number.
mugs = parcels // 2
payment["amount"] = dispute["amount"] = 100 * mugs
paid = [{"transaction": f"part-{n}", "date": "2026-03-10", "amount": 100} for n in range(mugs)]
paid.append({"transaction": "T1", "date": "2026-03-10", "amount": 100 * mugs})
documents = [document("sale", {"order": "ours"}, {"kind": "order", "total": 200 * mugs, "payments": paid})]
for part in paid:
    number, amount = part["transaction"], part["amount"]
    bill = {"kind": "receipt", "total": amount, "lines": [{"item": "mug", "quantity": amount // 100, "amount": amount}]}
    documents.append(document(f"bill-{number}", {"transaction": number, "order": "ours"}, bill))
documents += [parcel(f"parcel-{n}", "ours", "mug") for n in range(2 * mugs - 1)]
documents += [document(f"back-{n}", {"transaction": f"part-{n}"}, {**refund, "amount": 1}) for n in range(mugs)]
for n in range(other_purchases):
    purchase, details = [
        ({"transaction": "T1", "order": f"order-{n}", "card": "1111"}, approved),
        ({"transaction": "T1", "order": f"order-{n - 1}"}, {"kind": "receipt", "total": 1}),
        ({"transaction": f"sale-{n}", "card": "1111"}, approved),
        ({"transaction": f"sale-{n - 1}"}, refund),
    ][n % 4]
    documents.append(document(f"other-{n}", purchase, details))
check(listed=2 * mugs + 1)
