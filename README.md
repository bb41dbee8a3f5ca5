# Lab Control Run Standing

Replays a lab's control measurements through warning and rejection rules, and decides which sample
results may be released and which must be rerun. It's a Stet library, with a small command.

    stet build src/standing/main.stet -o tmp/standing
    tmp/standing demo/plan.txt demo/log.txt

That prints [demo/report.txt](demo/report.txt): each assay's status, its three lists of samples, its
failed and warned controls (numbered in the order that the assay measured them), any trials and
changes of target, and the steps needed to resume. With no log named, it reads standard input.

It exits with 0 once the report is printed, even if an assay is stopped. A mistake in either file
gives its line number, no report and exit code 1. A wrong command line or an unreadable file gives
2, and lost output 3, or the usual 141 if it went to a pipe that was closed.

## The plan
    assay glucose
      level low   mean 5.0   sd 0.2
      level high  mean 15.0  sd 0.5
      warn 1-2s
      reject 1-3s 2-2s R-4s 4-1s 10x

Each assay needs at least one control level and one rejection rule. Rules are in Westgard notation,
with any numbers:

| Rule | It's broken when | Among the controls of |
|-|-|-|
| `1-3s` | a control is more than 3 SD from its mean | |
| `2-2s` | 2 in a row are more than 2 SD out on the same side | all levels, or one |
| `2of3-2s` | 2 of the last 3 are, including the latest | all levels, or one |
| `10x` | 10 in a row are on the same side of the mean | all levels, or one |
| `R-4s` | the latest and another in its round are more than 2 SD out on opposite sides | all levels |
| `7T` | 7 in a row keep rising, or keep falling, in SDs from their means | one level |

## The log
It has a line for each thing that happened, in order. In both files, a word that begins with `#`
starts a comment.

    lot glucose G-101
    recalibrate glucose
    control glucose low 5.1
    control glucose high 14.8
    sample glucose S1 5.4

End every event's line, even the last. One with no line ending is a mistake, in the command and the
library alike, since the log may be cut off. A last line that's blank or only a comment needs no
ending, and nor does a plan's. **A log that's cut exactly between lines can't be noticed.**

Name each assay's lot at the start, since a log can't show whether its first named lot is new. A
late first `lot` line sends waiting results for a rerun, like any other. And an uncorrected failure
before it counts against the lot that it names, so if you really did change lots, log the old lot
and then the new one.

## Names
An assay, a level or a sample has the same name however its accents are typed: in a file, in a plan
that's built in code, in an event, and when you ask an assay for a sample or a target. The spelling
that's kept is the composed one (Unicode's NFC), so e followed by U+0301 becomes é, U+00E9. Reports,
plans and lists all have that spelling. So do the keys of a lab's `assays`, which is a plain map, so
look an assay up by its plan's `name`. Case and spaces count, so S1 and s1 are two samples.

A line is refused if a word has an invisible character, such as a zero-width space, U+2800 or U+FFF9
to U+FFFB. An event is refused, as `:illegible_name`, if its lot, sample or material name is empty,
only spaces, or has a line break or a character that a log refuses. It may have spaces within it.

## How it decides
A control is *accepted* if it breaks no rule at all, so one that draws a warning isn't. An assay is:
- **stopped** at first, and after a failed control, a recalibration, a lot change or a supplied
  target, until every level has been accepted again. On a failed lot, controls are judged and take
  their place in patterns, but can't restart the assay.
- **warned** if it isn't stopped, but some level's latest control broke a warning rule.
- **trusted** otherwise.

A failed control counts against the lot in use, in its own assay. That lot stays *failed* until the
assay is recalibrated, on whichever lot, which clears all of its failed lots. So the only
*corrections* are a recalibration, and a change to a lot that hasn't failed, whether it's new or was
used before. A change to a failed lot is recorded, and the assay then needs a correction again.

A sample is:
- **released** once every level has been measured after it, with the latest of each accepted, unless
  it's to be rerun by then.
- **to be rerun** if it's flagged, or if the assay was stopped when it was measured, or stops before
  its release. So run controls *before* a routine recalibration, lot change or supplied target too.
  Log a rerun under the same name.
- **waiting** otherwise.

A release is final, even if a pattern fails later. So without `warn 1-2s`, the first of two high
controls can release results.

Measure every level before you repeat a warned one. A repeat takes its place in a pattern like any
other control, so a good one can hide a failure across levels. Low at +2.5 SD and then high at
-2.5 SD breaks `R-4s`, but with a good repeat of low between them, both are only warnings. The same
goes for `2-2s`.

So among the controls that are due, the next steps put warned levels last, with each group in the
plan's order. A level is warned here if its latest control drew a warning, and no failed control,
lot change, recalibration or supplied target has come since. While a correction is needed, and after
a rerun, the controls are in the plan's order.

## A spoiled sample
If the controls are fine and one measurement isn't, flag it, with any one word for the reason:

    flag glucose S1 clot

A waiting sample moves to To be rerun, as `flagged: clot`, and stays there until it's measured
again. The new measurement has no flag. A sample that's already to be rerun keeps the reason that it
has. A flag is allowed in any status, needs no correction and changes nothing else.

**Flag a sample before the controls that would release it.** A release is final, so a flag on a
released sample is refused. So is one on a name that the assay hasn't measured.

## New control material
Three more lines move a level to new material, within the same log:

    trial glucose low L2 5.4
    adopt glucose low L2
    target glucose low mean 5.5 sd 0.1

- **trial** measures a material meant for that level. It's neither a control nor a sample, and
  affects neither. It's *counted* when a sample in its place would be released, *waiting* while that
  would wait, and *lost* if that would need a rerun. So run your usual controls around your trials.
- **adopt** makes the mean and SD of the material's counted trials the level's target, and uses up
  all of its trials. It's refused with fewer than 20 counted, or if the SD rounds to 0 or is too
  large for a plan. It changes no status and no sample's standing.
- **target** supplies a target directly, such as the maker's. That stops the assay until every level
  has been accepted again, even if the numbers are unchanged.

Either change holds for the level's later controls. Earlier ones keep their verdicts, and patterns
carry on, with each control measured in SDs from its own target. Neither change is a correction.

The report's Trials section counts the trials that aren't used up, and Target changes lists each
change with the number of the assay's next control.

## The library
[standing.stet](standing.stet) lists what it offers. It reads no files, and you can build a plan with
`Plan.new` in place of parsing one. In your own project, run `stet add THIS_FOLDER lab/standing`, and
then:

```stet
import lab/standing { Lab }

fn main() {
  var bench = Lab.new(standing.parse_plans("assay glucose\nlevel low mean 5 sd 0.2\nreject 1-3s"))
  bench.record("glucose", :control("low", 5.1))
  bench.record("glucose", :sample("S1", "5.4"))

  glucose = bench.assays["glucose"]
  Console.print(glucose.status().name)                  // trusted
  Console.print(glucose.lists().waiting[0].name)        // S1
  Console.print("{standing.next_steps(glucose).size}")  // 1, which is to pass the low control
}
```

The events for new material are `:trial(level, material, value)`, `:adoption(level, material)` and
`:supplied_target(level, target)`. An assay's `trials()` and `target_changes` are the report's two
lists. `target(level)` is a level's present target, while `plan` keeps the original ones.

The event for a spoiled sample is `:flag(sample, reason)`, and the sample's standing is then
`:rerun(:flagged(reason))`.

A value or a reason may be any text, and you read it back unchanged. Wherever your text is printed,
in the report or in a refusal's message, a line break or another control character shows as U+FFFD.

## How far to trust it
These rules are proved for every plan, with any number of levels, and every order of events.

Samples:
- A released result has an accepted control of every level before it and after it, with no failed
  control, lot change, recalibration or supplied target in between. Warnings may come in between.
- A released result is never changed or taken back.
- Once a control has failed on a lot, no result measured later on that lot is released unless the
  assay was recalibrated in between. That includes a failure from before the first lot was named.
- Every sample is in exactly one list, once. Samples are told apart by the composed spellings of
  their names, whether those come in a log or an event.
- A sample that's to be rerun stays that way, with the same reason, until it's measured again.
- Each assay's status and each sample's list are just as "How it decides" says. So nothing is
  stopped, held back or sent for a rerun without cause.

Controls:
- Each kind of rule is broken exactly when the table under "The plan" says, whatever its numbers.
- The rules start afresh only at the first correction after a failed control. They look back over
  every control since then, even those on a failed lot.
- A control is accepted exactly when it breaks no rule. It fails exactly when it breaks a rejection
  rule, and that stops the assay.
- No control is ever struck from the record or judged again. After a failure, no number of repeats
  restarts the assay.
- The lot in use is the last one named. An assay needs a correction exactly when that lot has failed
  since the last recalibration.

Flags:
- A flag sends a waiting sample for a rerun, with its value and the flag's reason. When it's
  measured again, the new measurement has no flag.
- A flag is refused only if the assay or the sample is unknown, or the sample is released.
- Recording a flag changes no other sample, no trial, no verdict and no status.

Trials and targets:
- An adopted target is the exact mean and SD of all the material's counted trials, rounded to 6
  places. Each of those trials has accepted controls on both sides, as a released result does.
- An adoption uses up its material's trials, and no others. It's refused only for an unknown assay
  or level, a name that no material can have, fewer than 20 counted trials, or an SD that rounds to
  0 or is too large.
- Recording a trial or an adoption changes no status and no sample, and adds no control.
- Each control is judged by its level's latest target, which is the plan's until it's changed.
- Each change of target is listed once, in order. None corrects a failure or wipes out a pattern.

Next steps:
- The steps begin with any correction that's needed. Then comes a control of each level that keeps
  the assay from being trusted or a waiting sample from being released, with warned levels last
  unless a correction is needed. Last come any reruns, with a control of every level after them.
- There are no steps exactly when the assay is trusted and all its samples are released. Trials may
  still be waiting.

The log and events:
- A line is either recorded once, just as its words say, or reported as a mistake. After a mistake,
  the command prints no report.
- An event goes to the assay and the level or sample that it names, however their accents are typed,
  and changes no other assay. A refused event changes nothing.
- An event is refused if its lot, sample or material name is empty, only spaces, or has a line break
  or an invisible or unprintable character. So no such name is ever on record.

The proofs start from a plan that has been read and a line's words, and stop before the report is
written. They don't rule out a crash, a call that never ends or running out of memory.

Only tested:
- Reading the plan, including that a rule's name, such as `10x`, gives the right kind and numbers.
- Splitting a log into lines and words, recording every line in order, and accepting each good one.
- That a log whose last event has no line ending is refused, wherever in that line it's cut.
- That a name in a file can't pass for another by its spaces or its invisible characters, nor a lot
  or a material by its case or how an accent was typed. Characters that look alike, such as O and 0,
  aren't caught.
- That an event's name may have just the characters that a log may, apart from a line break.
- Which trials belong to one material, including that different levels' trials are never pooled.
- The printed report, and the order of the samples in each list. A separate, slow model checks those
  on random logs, for one to four levels. It doesn't check how steps are worded, or any reason for a
  rerun other than a flag.
- The counts, order and spelling in the list of trials, which that model checks too.
- That a caller's text, of any length, adds no line to the report or to a refusal's message.
- That taking the trials out of a whole log that adopts nothing loses only the Trials section.
- That taking the flags out of a whole log changes no other sample, trial, verdict or status later.
- That following the next steps, with good controls, releases every sample, for one to four levels.
- The error messages and exit codes, logs of half a million samples or trials, 250,000 flags and
  100,000 failed lots, and using the library from another project.

[NOTES.md](NOTES.md) has the finer rules.
