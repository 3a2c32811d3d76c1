// Judges the tests' cases, by default as a claim that the sample payment's goods never came.
import ./disputes { Verdict }
import ./reasons { Defense, Reason, Requirement, Rules }
import ./records { Case, Dispute, Document, Name }
import ./report
import ./samples
import ./screening { Objection }

// Rules with one reason, which has one defense.
pub fn rules_for(take title: Name, take name: Name, take requires: List<Requirement>) -> Rules {
  Rules { reasons: [Reason { code: "reason", title, defenses: [Defense { name, requires }] }] }
}

pub const delivery_rules =
  rules_for("Goods not received", "Goods were delivered", [:itemized_receipt, :delivered])

pub fn verdict_on(
  documents: [Document],
  dispute: Dispute = samples.dispute(),
  rules: Rules = delivery_rules,
) -> Verdict {
  disputes.judge(rules, Case { dispute, documents: copy documents })
}

pub fn report_on(
  documents: [Document],
  dispute: Dispute = samples.dispute(),
  rules: Rules = delivery_rules,
) -> Text {
  report.as_text(dispute, verdict_on(documents, dispute, rules))
}

pub fn json_on(
  documents: [Document],
  dispute: Dispute = samples.dispute(),
  rules: Rules = delivery_rules,
) -> Text {
  report.as_json(dispute, verdict_on(documents, dispute, rules))
}

pub fn listed_ids(verdict: Verdict) -> List<Name> {
  verdict.evidence.map(exhibit => exhibit.document.id)
}

// Why the document is set aside, or none if it's usable. `order` is the one that the dispute gives.
pub fn objection(tried: Document, others: [Document], take order: Name? = none) -> Objection? {
  var dispute = samples.dispute()
  dispute.payment.order = order
  verdict = verdict_on(others + [tried], dispute)
  verdict.set_aside.first_where(aside => aside.id == tried.id)?.objection
}

// These are expected most often.
pub const other_transaction: Objection = :mismatch(:other_transaction)
pub const wrong_date: Objection = :mismatch(:wrong_date)
pub const order_shared: Objection = :mismatch(:order_shared)
pub const transaction_shared: Objection = :mismatch(:transaction_shared)

// Each of these reports on the usual sale lacks only the lines under "Set aside".
pub const contested = """
  Dispute D1: Goods not received, 100.00 EUR
  Recommendation: contest
    Refunded:  0.00 EUR
    Contested: 100.00 EUR
    Conceded:  0.00 EUR
  Liable for the card read: the issuer, as the card's chip was read
  Defenses:
    Goods were delivered (chosen): contests 100.00 EUR
  Evidence to send:
    bill: a receipt lists the goods; goods were delivered; the order was paid for by this payment
    box: goods were delivered
  Set aside:
  """

pub const accepted = """
  Dispute D1: Goods not received, 100.00 EUR
  Recommendation: accept
    Refunded:  0.00 EUR
    Contested: 0.00 EUR
    Conceded:  100.00 EUR
  Liable for the card read: the issuer, as the card's chip was read
  Defenses:
    Goods were delivered: nothing shows that goods were delivered
  Evidence to send: none
  Set aside:
  """
