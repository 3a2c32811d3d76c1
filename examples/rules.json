{
  "reasons": [
    {
      "code": "counterfeit", "title": "Counterfeit card",
      "defenses": [{ "name": "Issuer is liable", "requires": ["issuer_liable"] }]
    },
    {
      "code": "lost_or_stolen", "title": "Lost or stolen card",
      "defenses": [{ "name": "Cardholder was verified", "requires": ["issuer_liable", "cardholder_verified"] }]
    },
    {
      "code": "not_authorized", "title": "No authorization",
      "defenses": [{ "name": "Issuer approved it", "requires": ["approved"] }]
    },
    {
      "code": "not_received", "title": "Goods not received",
      "defenses": [
        { "name": "Goods were delivered", "requires": ["itemized_receipt", "delivered"] },
        { "name": "Goods were collected", "requires": ["handed_over", "signed_receipt"] }
      ]
    },
    {
      "code": "wrong_amount", "title": "Incorrect amount",
      "defenses": [
        { "name": "Amount was signed for", "requires": ["signed_receipt"] },
        { "name": "Amount was confirmed at the terminal", "requires": ["receipt", "cardholder_verified"] }
      ]
    },
    {
      "code": "duplicate", "title": "Charged twice",
      "defenses": [
        { "name": "Separate purchase", "requires": ["approved", "itemized_receipt", "separate_order"] },
        { "name": "Amount was due", "requires": ["approved", "amount_due"] }
      ]
    },
    {
      "code": "refund_not_received", "title": "Refund not received",
      "defenses": [{ "name": "Sale was final", "requires": ["final_sale", "signed_receipt"] }]
    }
  ]
}
