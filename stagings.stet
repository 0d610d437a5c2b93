// Settles theaters' competing requests to stage a play.
//
// Build places with an Atlas, put it in a Case with the Productions and Rights, and call `settle`.
// This is all that a user can import. The rules and their claims are in src/.
pub module

import ./src/alternatives
import ./src/answer
import ./src/atlas
import ./src/case_file
import ./src/cases
import ./src/clashes
import ./src/counteroffers
import ./src/productions
import ./src/promises
import ./src/refusals
import ./src/report
import ./src/rights
import ./src/settlement
import ./src/signed
import ./src/verdicts

// Where the play can be staged.
pub type Area = atlas.Area
pub type Atlas = atlas.Atlas
pub type AtlasError = atlas.AtlasError
pub type Distance = atlas.Distance
pub type Place = atlas.Place
pub type Territory = atlas.Territory

// What's asked.
pub type Case = cases.Case
pub type Day = productions.Day
pub type Days = productions.Days
pub type Exclusivity = productions.Exclusivity
pub type Guarantee = productions.Guarantee
pub type Money = productions.Money
pub type Period = productions.Period
pub type Premiere = productions.Premiere
pub type Production = productions.Production
pub type Right = rights.Right
pub type Run = productions.Run
pub type Theater = productions.Theater

// What's answered.
pub type Alternative = alternatives.Alternative
pub type Booking = refusals.Booking
pub type Clash = clashes.Clash
pub type Counteroffer = counteroffers.Counteroffer
pub type Decision = verdicts.Decision
pub type Inquiry = answer.Inquiry
pub type Invalid = case_file.Invalid
pub type Obstacle = refusals.Obstacle
pub type Reason = clashes.Reason
pub type Refusal = refusals.Refusal
pub type Settlement = answer.Settlement
pub type SignedClash = signed.SignedClash
pub type Standing = refusals.Standing
pub type Verdict = verdicts.Verdict

// Answers every request. It fails if a place or a territory doesn't agree with the case's atlas.
pub fn settle(case: Case) -> Settlement fails AtlasError {
  // So all that's proved in src/settlement.stet is true of what a user gets.
  claim if settlement.settle(case) returns settled { succeeds and result == settled } else { fails }

  settlement.settle(case)
}

// Reads a case from JSON, in the format that README.md describes.
pub fn parse_case(source: [u8], today: Day) -> Case fails Invalid {
  claim if succeeds { not promises.has_a_repeat(result.requests, result.licensed) }

  case_file.parse(source, today)
}

// Words a settlement as the command prints it.
pub fn report_text(settled: Settlement, today: Day) -> Text { report.text(settled, today) }

// Making a Production panics if one of its stops would destroy another's premiere, so ask first.
pub fn keeps_own_premieres(runs: [Run]) -> Bool { productions.keeps_own_premieres(runs) }

// Making a Case panics if its guarantees are too large to add up, so ask first.
pub fn has_countable_guarantees(requests: [Production]) -> Bool {
  cases.has_countable_guarantees(requests)
}
