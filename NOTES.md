# Notes

## Open questions about the spec
- **Is proof of a refund a requirement of every reason?** Taken as yes, whatever the rules list. A shop that accepts a dispute it has already refunded pays twice, so a full refund gives "contest" and a partial one at least "contest in part".
- **How is "charged twice" defended without the other purchase's receipt?** The spec forbids relying on it. So the dispute names the order that was already paid, and this purchase's own receipt has to be for another.

## Rules that must always hold
1. A defense never relies on a document belonging to another purchase.
2. Refunded, contested and conceded amounts add up exactly to the disputed amount.
3. Every document in the recommended list supports a requirement for that dispute's reason.
4. A shop is never told to contest more than the listed documents back up.
5. A shop is never told to give back more than it was paid, or to accept a dispute that it has refunded.
6. The card's issuer is never called liable for a keyed number, or for a chip card that the shop chose to swipe.
