// Writes a verdict as text for the shop, or as JSON for another program.
import json { Json }
import printf
import ./amounts { Recommendation }
import ./disputes { Finding, Verdict }
import ./evidence { Purpose }
import ./liability { Party }
import ./reasons { Requirement }
import ./records { Amount, Dispute }
import ./screening { Objection }

pub fn as_text(dispute: Dispute, verdict: Verdict) -> Text {
  currency = dispute.payment.currency
  split = verdict.split
  var lines: List<Text> = [
    "Dispute {dispute.id}: {verdict.reason.title}, {money(dispute.amount, currency)}",
    "Recommendation: {split.recommendation().name.replace("_", " ")}",
    "  Refunded:  {money(split.refunded, currency)}",
    "  Contested: {money(split.contested, currency)}",
    "  Conceded:  {money(split.conceded, currency)}",
    match verdict.liability {
      some(found) => "Liable for the card read: the {found.party.name}, as {found.explanation}"
      none => "Liable for the card read: unknown, as there's no usable terminal record"
    },
  ]

  // The rules may list a defense twice, and then it's the first that was chosen.
  chosen = verdict.findings.find_where(finding => verdict.defense == finding.defense)
  var outcomes = List<Text>()
  for at, finding in verdict.findings {
    mark = if chosen == at { " (chosen)" } else { "" }
    outcomes.push("{finding.defense.name}{mark}: {outcome(finding, currency)}")
  }

  add_section(edit lines, "Defenses", outcomes)
  add_section(edit lines, "Evidence to send", verdict.evidence.map(exhibit => {
    "{exhibit.document.id}: {exhibit.purposes.map(purpose => describe(purpose)).join("; ")}"
  }))

  add_section(edit lines, "Set aside", verdict.set_aside.map(aside => {
    "{aside.id}: {explanation(aside.objection)}"
  }))

  // Names come from the input, where a line break could forge a line of the report.
  lines.map(line => printf.replace_control_chars(line) + "\n").join("")
}

fn add_section(edit lines: List<Text>, title: Str, entries: [Text]) {
  lines.push(if entries.is_empty() { "{title}: none" } else { "{title}:" })
  for entry in entries { lines.push("  {entry}") }
}

fn outcome(finding: Finding, currency: Str) -> Text {
  if finding.unmet.is_empty() { return "contests {money(finding.contested, currency)}" }
  "nothing shows that {finding.unmet.map(needed => needed.description).join(", or that ")}"
}

fn describe(purpose: Purpose) -> Text {
  match purpose {
    :requirement(needed) => needed.description
    :refund => "money was refunded"
    :other_refund => "another payment of the order was refunded"
    :link => "the order was paid for by this payment"
    :address => "a parcel went to the address on this receipt"
  }
}

fn explanation(objection: Objection) -> Text {
  match objection {
    :mismatch(mismatch) => mismatch.explanation
    :flaw(flaw) => flaw.explanation
  }
}

fn money(amount: Amount, currency: Str) -> Text {
  places = decimal_places(currency)
  if places == 0 { return "{amount} {currency}" }
  unit = Int(10).pow(places)
  "{amount / unit}.{(amount % unit).zero_pad(places)} {currency}"
}

// From ISO 4217.
fn decimal_places(currency: Str) -> Int {
  match currency {
    "BIF" | "CLP" | "DJF" | "GNF" | "ISK" | "JPY" | "KMF" | "KRW" | "PYG" => 0
    "RWF" | "UGX" | "UYI" | "VND" | "VUV" | "XAF" | "XOF" | "XPF" => 0
    "BHD" | "IQD" | "JOD" | "KWD" | "LYD" | "OMR" | "TND" => 3
    "CLF" | "UYW" => 4
    else => 2
  }
}

data Summary {
  dispute: Text,
  reason: Text,
  recommendation: Recommendation,
  currency: Text,
  disputed: Amount,
  refunded: Amount,
  contested: Amount,
  conceded: Amount,
  liability: LiabilityEntry?,
  defense: Text?,
  defenses: List<DefenseEntry>,
  evidence: List<EvidenceEntry>,
  set_aside: List<SetAsideEntry>,
}

data LiabilityEntry { party: Party, why: Text }
data DefenseEntry { name: Text, contested: Amount, unmet: List<Requirement> }
data EvidenceEntry { id: Text, supports: List<Text> }
data SetAsideEntry { id: Text, why: Text }

Summary is Json { writes_null = true }

pub fn as_json(dispute: Dispute, verdict: Verdict) -> Text {
  summary = Summary {
    dispute: dispute.id,
    reason: verdict.reason.code,
    recommendation: verdict.split.recommendation(),
    currency: dispute.payment.currency,
    disputed: dispute.amount,
    refunded: verdict.split.refunded,
    contested: verdict.split.contested,
    conceded: verdict.split.conceded,
    liability: verdict.liability.map(found => LiabilityEntry {
      party: found.party,
      why: found.name,
    }),
    defense: verdict.defense?.name,
    defenses: verdict.findings.map(finding => DefenseEntry {
      name: finding.defense.name,
      contested: finding.contested,
      unmet: finding.unmet,
    }),
    evidence: verdict.evidence.map(exhibit => EvidenceEntry {
      id: exhibit.document.id,
      supports: exhibit.purposes.map(purpose => purpose_code(purpose)),
    }),
    set_aside: verdict.set_aside.map(aside => SetAsideEntry {
      id: aside.id,
      why: objection_code(aside.objection),
    }),
  }

  json.pretty(json.encode(summary)) + "\n"
}

fn purpose_code(purpose: Purpose) -> Text {
  match purpose {
    :requirement(needed) => needed.name
    :refund => "refund"
    :other_refund => "other_refund"
    :link => "link"
    :address => "address"
  }
}

fn objection_code(objection: Objection) -> Text {
  match objection {
    :mismatch(mismatch) => mismatch.name
    :flaw(flaw) => flaw.name
  }
}
