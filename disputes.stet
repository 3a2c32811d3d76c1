// Judges whether a shop has grounds to contest a disputed card payment. This module is all that
// other projects can import.
pub module

import ./src/amounts
import ./src/disputes as judging
import ./src/evidence
import ./src/liability
import ./src/matching
import ./src/reasons
import ./src/records
import ./src/report
import ./src/screening

pub fn judge(rules: Rules, case: Case) -> Verdict
    fails LookupError | RepeatedDocument | RivalOrderRecords {
  // So all that's proved of that function holds for this one.
  claim same as judging.judge

  judging.judge(rules, case)
}

// The verdict as the command prints it.
pub fn as_text(dispute: Dispute, verdict: Verdict) -> Text { report.as_text(dispute, verdict) }
pub fn as_json(dispute: Dispute, verdict: Verdict) -> Text { report.as_json(dispute, verdict) }

// What goes in.
pub type Rules = reasons.Rules
pub type Reason = reasons.Reason
pub type Defense = reasons.Defense
pub type Requirement = reasons.Requirement
pub type Case = records.Case
pub type Dispute = records.Dispute
pub type Payment = records.Payment
pub type Document = records.Document
pub type Reference = records.Reference
pub type Details = records.Details
pub type TerminalRecord = records.TerminalRecord
pub type Reading = records.Reading
pub type Method = records.Method
pub type Verification = records.Verification
pub type Receipt = records.Receipt
pub type Line = records.Line
pub type Refund = records.Refund
pub type RefundStatus = records.RefundStatus
pub type Credit = records.Credit
pub type Delivery = records.Delivery
pub type DeliveryStatus = records.DeliveryStatus
pub type Contents = records.Contents
pub type Packed = records.Packed
pub type OrderRecord = records.OrderRecord
pub type ListedPayment = records.ListedPayment
pub type Amount = records.Amount
pub type Quantity = records.Quantity
pub type Name = records.Name
pub type LastFour = records.LastFour
pub type Currency = records.Currency

// What comes out.
pub type Verdict = judging.Verdict
pub type Finding = judging.Finding
pub type Split = amounts.Split
pub type Recommendation = amounts.Recommendation
pub type Liability = liability.Liability
pub type Party = liability.Party
pub type Exhibit = evidence.Exhibit
pub type Purpose = evidence.Purpose
pub type SetAside = screening.SetAside
pub type Objection = screening.Objection
pub type Flaw = screening.Flaw
pub type Mismatch = matching.Mismatch

// Why a case is refused.
pub type LookupError = reasons.LookupError
pub type RepeatedDocument = judging.RepeatedDocument
pub type RivalOrderRecords = judging.RivalOrderRecords
