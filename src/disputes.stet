// The library's entry point: `judge` weighs a case against the evidence rules.
part proofs/disputes

import ./amounts { Split }
import ./backing
import ./belonging
import ./defenses
import ./evidence { Exhibit }
import ./goals { Goal }
import ./liability { Liability }
import ./matching
import ./promises
import ./reasons { Defense, Reason, Requirement, Rules }
import ./records { Amount, Case, Dispute, Document, Name, OrderRecord, Payment }
import ./sales { Sale }
import ./screening { SetAside }
import ./sufficiency
import ./usability

pub data Verdict {
  reason: Reason,
  liability: Liability?,  // none without a usable terminal record
  findings: List<Finding>,
  defense: Defense?,  // none if no defense lets anything be contested
  split: Split,
  evidence: List<Exhibit>,
  set_aside: List<SetAside>,
}

// How one of the reason's defenses fared. `unmet` has the requirements that nothing backs.
pub data Finding { defense: Defense, contested: Amount, unmet: List<Requirement> }

pub data RepeatedDocument { id: Name }

pub RepeatedDocument is Shown {
  fn text(self) -> Text { "more than one document has the id \"{@id}\"" }
}

// Two order records fit the payment, and nothing says which is right.
pub data RivalOrderRecords { first: Name, second: Name }

pub RivalOrderRecords is Shown {
  fn text(self) -> Text {
    "the order records \"{@first}\" and \"{@second}\" both fit the payment"
  }
}

// promises.stet spells out each claim. The rules are those of NOTES.md. Rule 7 is proved below, and
// rule 10 in usability.stet, since each compares two cases.
pub fn judge(rules: Rules, case: Case) -> Verdict {
  claim succeeds == promises.can_be_judged(rules, case)

  // Rule 1: no other purchase's document is used.
  claim if succeeds {
    promises.tests_each_defense(case, goal_of(case, result), result)
  }

  claim if succeeds { promises.lists_only_this_purchase(case, result) }

  // Rule 2: the amounts add up.
  claim if succeeds { promises.adds_up(case.dispute, result.split) }

  // Rule 3: every listed document supports a requirement.
  claim if succeeds {
    promises.supports_reason(rules, case, goal_of(case, result), result)
  }

  claim if succeeds {
    promises.lists_only_needed_links(case, goal_of(case, result), result)
  }

  claim if succeeds { promises.lists_only_needed_addresses(result) }

  // Rule 4: no more is contested than the list backs up.
  claim if succeeds {
    promises.is_backed(case.dispute, goal_of(case, result), result)
  }

  claim if succeeds { promises.can_be_checked(case, result) }

  // Rule 5: the shop doesn't pay twice.
  claim if succeeds {
    promises.drops_no_refund(case, goal_of(case, result), result)
  }

  claim if succeeds {
    promises.never_pays_twice(case, goal_of(case, result), result.split)
  }

  // Rule 6: the issuer isn't blamed for a chip that the shop avoided.
  claim if succeeds { promises.goes_by_reading(case, result) }
  claim if succeeds { promises.blames_issuer_fairly(case, result) }

  // Rules 8 and 9: neither another payment's money nor its refunds count for this one.
  claim if succeeds {
    promises.defends_only_its_share(case, goal_of(case, result), result)
  }

  claim if succeeds {
    promises.counts_only_its_refunds(case, goal_of(case, result), result.split)
  }

  // These are README.md's: the choice of defense, the advice, and the shape of the list.
  claim if succeeds { promises.chooses_strongest(result) }
  claim if succeeds { promises.recommends_by_amounts(case.dispute, result.split) }
  claim if succeeds {
    promises.lists_just_enough(case, goal_of(case, result), result)
  }

  claim if succeeds { promises.places_record(result) }

  dispute = case.dispute
  reason = rules.reason(dispute.reason)
  check_ids(case.documents)
  check_order_records(dispute.payment, case.documents)

  screened = screening.screen(case)
  sale = Sale.of(dispute.payment, screened.usable)
  findings = reason.defenses.map(defense => try_defense(dispute, sale, screened.usable, defense))
  defense = strongest(findings)
  goal = Goal.of(dispute, sale, screened.links, screened.usable, requirements(defense))
  exhibits = evidence.select(goal, screened.usable, reason.defenses)
  verdict = Verdict {
    reason,
    liability: find_liability(screened.usable),
    findings,
    defense,
    split: goal.split,
    evidence: exhibits,
    set_aside: screened.set_aside,
  }

  prove identical(goal_of(case, verdict), goal)
  proof promises_follow(case, goal, verdict)
  verdict
}

// The goal that the verdict's list is held to. Only the claims use this.
fn goal_of(case: Case, verdict: Verdict) -> Goal {
  screened = screening.screen(case)
  Goal {
    dispute: case.dispute,
    sale: Sale.of(case.dispute.payment, screened.usable),
    links: screened.links,
    requires: requirements(verdict.defense),
    split: verdict.split,
  }
}

// Rule 7: reprints and declined tries change nothing but what's set aside.
pub proof fn noise_changes_no_verdict(rules: Rules, noisy: Case, quiet: Case) {
  require quiet.dispute == noisy.dispute
  require quiet.documents == noisy.documents.filter(
    one => not belonging.is_noise(noisy.dispute.payment, noisy.documents, one)
  )
  claim if judge(rules, noisy) returns with_noise and judge(rules, quiet) returns without {
    Verdict { ..with_noise, set_aside: [] } == Verdict { ..without, set_aside: [] }
  }

  matching.links_ignore_noise(noisy.dispute.payment, noisy.documents)
  usability.noise_is_never_used(noisy.dispute, noisy.documents)
}

// A refund or a parcel that was handed in twice would be counted twice.
fn check_ids(documents: [Document]) {
  claim succeeds == promises.has_distinct_ids(documents)

  var seen = Set<Text>()
  for at, document in documents {
    invariant every id: Text {
      seen.has(id) == any j in 0..at { documents[j].id == id }
    }

    if not seen.add(document.id) { fail RepeatedDocument { id: document.id } }
  }
}

fn check_order_records(payment: Payment, documents: [Document]) {
  claim succeeds == promises.has_one_record(payment, documents)

  if documents.filter(one => matching.is_fitting_record(payment, one)) is [first, second, ..] {
    fail RivalOrderRecords { first: first.id, second: second.id }
  }
}

fn try_defense(dispute: Dispute, sale: Sale, usable: [Document], defense: Defense) -> Finding {
  claim result.defense == defense and promises.is_fair(dispute, sale, usable, result)
  claim rests_on(dispute, usable, result)

  Finding {
    defense,
    contested: defenses.assess(dispute, sale, usable, defense.requires).contested,
    unmet: defense.requires.filter(needed => defenses.backed(dispute, sale, usable, needed) == 0),
  }
}

// Whether a document meets each requirement that the finding doesn't give up on.
spec fn rests_on(dispute: Dispute, usable: [Document], finding: Finding) -> Bool {
  every needed in finding.defense.requires {
    if finding.contested > 0 or not finding.unmet.has(needed) {
      usable.any(document => backing.meets(dispute, document, needed))
    }
  }
}

spec fn is_strongest(findings: [Finding], chosen: Defense?) -> Bool {
  defense = chosen else return findings.all(finding => finding.contested == 0)
  any at in 0..findings.size {
    findings[at].defense == defense
      and findings[at].contested > 0
      and findings.all(other => other.contested <= findings[at].contested)
      and findings[..at].all(earlier => earlier.contested < findings[at].contested)
  }
}

// In a tie, the rules' order decides.
fn strongest(findings: [Finding]) -> Defense? {
  claim is_strongest(findings, result)

  best = try findings.min_by(finding => -finding.contested)
  if best.contested > 0 { best.defense } else { none }
}

fn requirements(defense: Defense?) -> List<Requirement> {
  claim result == (defense?.requires else [])

  if defense is some(chosen) { chosen.requires } else { [] }
}

// Usable terminal records all agree on the reading, so the first speaks for them.
fn find_liability(usable: [Document]) -> Liability? {
  claim (result is none) == usable.all(document => document.details is not :terminal(_))
  claim if result is some(found) {
    any document in usable {
      document.details is :terminal(record)
        and (found.party == :issuer) == liability.favors_shop(record.reading)
    }
  }

  for document in usable {
    if document.details is :terminal(record) { return liability.for_reading(record.reading) }
  }

  none
}
