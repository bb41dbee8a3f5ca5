// Replays a lab's controls, and says which results may be released and which must be rerun. This is
// all that another project can use.
pub module

import ./src/assay
import ./src/chart
import ./src/lab
import ./src/lines
import ./src/log_file
import ./src/names
import ./src/plan
import ./src/plan_file
import ./src/report
import ./src/rules
import ./src/steps
import ./src/timeline

// What the lab supplies.
pub type Plan = plan.Plan
pub type Level = plan.Level
pub type Target = rules.Target
pub type Amount = rules.Amount
pub type Deviation = rules.Deviation
pub type Rule = rules.Rule
pub type Severity = rules.Severity
pub type Pattern = rules.Pattern
pub type Shift = rules.Shift
pub type Distance = rules.Distance
pub type Limit = rules.Limit
pub type TrendLength = rules.TrendLength

// What happens, and where that leaves each assay.
pub type Lab = lab.Lab
pub type Assay = assay.Assay
pub type Event = assay.Event
pub type Status = timeline.Status
pub type Control = assay.Control
pub type Reading = rules.Reading
pub type Judgment = chart.Judgment
pub type Verdict = timeline.Verdict
pub type TrialCounts = assay.TrialCounts
pub type TargetChange = assay.TargetChange
pub type TargetSource = assay.TargetSource
pub type Lists = assay.Lists
pub type Sample = assay.Sample
pub type Standing = assay.Standing
pub type RerunReason = assay.RerunReason
pub type Step = steps.Step

// What can go wrong.
pub type PlanError = plan.PlanError
pub type LineError = lines.LineError
pub type RepeatedAssay = lab.RepeatedAssay
pub type UnknownAssay = lab.UnknownAssay
pub type Refusal = assay.Refusal
pub type NameProblem = names.NameProblem

// Reads a plan file, which has a plan for each assay.
pub fn parse_plans(file: [u8]) -> List<Plan> fails LineError { plan_file.parse(file) }

// Records each line of a log. If one is wrong or refused, only those before it are recorded.
// A last event with no line ending is wrong, since the log may be cut off.
pub fn replay(edit into: Lab, log: [u8]) fails LineError {
  claim if succeeds { log_file.replay(file: log) returned _ }

  log_file.replay(edit into, log)
}

// Returns what has to be done, in order, for the assay to be trusted with every result released.
pub fn next_steps(subject: Assay) -> List<Step> { steps.next_steps(subject) }

// Writes the report that the command prints.
pub fn render(subject: Lab) -> Text { report.render(subject) }
