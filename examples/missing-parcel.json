{
  "dispute": {
    "id": "CB-2041",
    "reason": "not_received",
    "filed": "2026-12-01",
    "amount": 13200,
    "payment": {
      "merchant": "harbor-pottery", "transaction": "T-7781", "date": "2026-11-02",
      "card": "4242", "amount": 13200, "currency": "EUR"
    }
  },
  "documents": [
    {
      "id": "terminal-7781", "date": "2026-11-02",
      "purchase": { "merchant": "harbor-pottery", "transaction": "T-7781", "card": "4242", "currency": "EUR" },
      "details": {
        "kind": "terminal", "amount": 13200, "approved": true,
        "reading": { "method": "chip", "card_has_chip": true, "terminal_reads_chips": true, "verification": "pin" }
      }
    },
    {
      "id": "receipt-315", "date": "2026-11-02",
      "purchase": { "merchant": "harbor-pottery", "transaction": "T-7781", "order": "315" },
      "details": {
        "kind": "receipt", "total": 13200, "ship_to": "8 Quay Street, Galway",
        "lines": [
          { "item": "teapot", "quantity": 1, "amount": 6000 },
          { "item": "mug", "quantity": 4, "amount": 4000 },
          { "item": "jug", "quantity": 1, "amount": 2000 }
        ]
      }
    },
    {
      "id": "parcel-A1", "date": "2026-11-05",
      "purchase": { "merchant": "harbor-pottery", "order": "315" },
      "details": {
        "kind": "delivery", "status": "delivered", "address": "8 QUAY STREET GALWAY",
        "contents": { "items": [{ "item": "teapot", "quantity": 1 }, { "item": "mug", "quantity": 2 }] }
      }
    },
    {
      "id": "parcel-A2", "date": "2026-11-12",
      "purchase": { "merchant": "harbor-pottery", "order": "315" },
      "details": {
        "kind": "delivery", "status": "lost",
        "contents": { "items": [{ "item": "mug", "quantity": 2 }] }
      }
    },
    {
      "id": "parcel-B1", "date": "2026-11-06",
      "purchase": { "merchant": "harbor-pottery", "order": "316" },
      "details": { "kind": "delivery", "status": "delivered", "signed": true, "contents": "whole_order" }
    },
    {
      "id": "refund-88", "date": "2026-11-04",
      "purchase": { "merchant": "harbor-pottery", "transaction": "T-7781" },
      "details": {
        "kind": "refund", "amount": 2200, "status": "completed",
        "items": [{ "item": "jug", "amount": 2200 }]
      }
    }
  ]
}
