# Lab Control Run Standing

This program tells a lab which of its results can be trusted. An instrument can drift without anyone
noticing, so the lab measures materials whose true values it knows, in among its real samples. The
program reads a record of those measurements. It says which sample results may be released, which
have to wait and which must be rerun, and what to do next. It's a Stet library, with a small
command.

These are the words that it uses:
- An **assay** is one kind of test, such as the one for glucose. Each assay is judged by itself.
- A **sample** is something whose value the lab wants to learn, and its measurement is a **result**.
- A **control** is a measurement of a material whose value is already known. If it reads wrongly,
  the results around it may be wrong too.
- A **level** is one of an assay's control materials. Most assays have a low one and a high one.
- An **SD**, or standard deviation, says how far good measurements usually stray from their mean. A
  level's mean and SD are its **target**. With a mean of 5.0 and an SD of 0.2, a control that reads
  5.5 is 2.5 SD out.
- A **reagent lot** is one manufactured batch of the chemicals that an assay uses. A bad lot can
  spoil every measurement that's made with it.
- A **recalibration** adjusts the instrument against a known standard.
- A **rule** describes controls that are too far out, or that form a suspicious pattern. A control
  that breaks a warning rule holds results back. One that breaks a rejection rule has **failed**,
  and stops the assay.

## Running it
Build the command, from this folder:

    stet build src/standing/main.stet -o tmp/standing

It reads two files. The *plan* gives each assay's targets and rules. Save this one as tmp/plan.txt:

```plan
assay glucose
  level low   mean 5.0   sd 0.2
  level high  mean 15.0  sd 0.5
  warn 1-2s
  reject 1-3s 2-2s R-4s 4-1s 10x
```

The *log* says what happened, in order. Save this one as tmp/log.txt, and end its last line:

```log
lot glucose G-101
control glucose low 5.1
control glucose high 14.8
sample glucose S1 5.4
control glucose low 4.9
control glucose high 15.2
sample glucose S2 7.9
control glucose low 5.8
```

Then run `tmp/standing tmp/plan.txt tmp/log.txt`, which prints this report:

```report
glucose (lot G-101): stopped
  Released
    S1  5.4
  To be rerun
    S2  7.9  a control failed while it was waiting
  Failed controls
    control 5  low  5.8  +4.00 SD  broke 1-2s, 1-3s
  Next steps
    1. Recalibrate, or change to a reagent lot that hasn't failed. Repeating the control isn't enough.
    2. Pass the low control with no warning.
    3. Pass the high control with no warning.
    4. Rerun S2.
    5. Pass the low control with no warning.
    6. Pass the high control with no warning.
```

S1 is released, since good controls of both levels came before it and after it. The control after S2
was 4 SD out, so the assay has stopped and S2 has to be measured again. Controls are numbered in the
order that their assay measured them. A report can also list waiting samples, warnings, trials and
changes of target. There's a longer example, with two assays, in [demo/](demo).

If you name no log, the command reads it from standard input. It exits with 0 once the report is
printed, even if an assay is stopped. If either file has a mistake, it gives the line's number,
prints no report and exits with 1. It exits with 2 for a wrong command line or a file that it can't
read. It exits with 3 if its output was lost, or with the usual 141 if that went to a closed pipe.

## The plan
Each assay needs at least one control level and one rejection rule. Rules are written in the usual
Westgard notation, and may have any numbers:

| Rule | It's broken when | Among the controls of |
|-|-|-|
| `1-3s` | a control is more than 3 SD from its mean | |
| `2-2s` | 2 in a row are more than 2 SD out on the same side | all levels, or one |
| `2of3-2s` | 2 of the last 3 are, including the latest | all levels, or one |
| `10x` | 10 in a row are on the same side of the mean | all levels, or one |
| `R-4s` | the latest and another in its round are more than 2 SD out on opposite sides | all levels |
| `7T` | 7 in a row keep rising, or keep falling, in SDs from their means | one level |

A *round* is the latest few controls, as many as the assay has levels and at least two.

## The log
The log has a line for each *event*, or thing that happened. These four are the usual ones, and the
lines for a spoiled sample and for new control material are described further down.

| Line | What happened |
|-|-|
| `control glucose low 5.1` | The low control read 5.1. |
| `sample glucose S1 5.4` | The sample named S1 read 5.4. |
| `lot glucose G-101` | The assay began to use reagent lot G-101. |
| `recalibrate glucose` | The assay was recalibrated. |

In both files, a name is one word, and a word that begins with `#` starts a comment.

End every event's line, even the last. One with no line ending is a mistake, in the command and the
library alike, since the log may be cut off. A last line that's blank or only a comment needs no
ending, and nor does a plan's. **A log that's cut exactly between lines can't be noticed.**

Name each assay's lot at the start, since a log can't show whether its first named lot is new. A
late first `lot` line sends waiting results for a rerun, like any other. And an uncorrected failure
before it counts against the lot that it names, so if you really did change lots, log the old lot
and then the new one.

## How it decides
A control is *accepted* if it breaks no rule at all, so one that draws a warning isn't. A *supplied
target* is a new one that the log gives a level. An assay is:
- **stopped** at first, and after a failed control, a recalibration, a lot change or a supplied
  target, until every level has been accepted again. On a failed lot, controls are judged and take
  their place in patterns, but can't restart the assay.
- **warned** if it isn't stopped, but some level's latest control broke a warning rule.
- **trusted** otherwise.

A failed control counts against the lot in use, in its own assay. That lot stays *failed* until the
assay is recalibrated, on whichever lot, which clears all of its failed lots. So the only
*corrections* are a recalibration, and a change to a lot that hasn't failed, whether it's new or was
used before. A change to a failed lot is recorded, and the assay then needs a correction again.

A level keeps its target whatever the lot, and the rules look back through routine recalibrations
and lot changes. They start afresh only at the first correction after a failed control. So going to
a failed lot and away again, with no control failing, wipes out no pattern.

A sample is:
- **released** once every level has been measured after it, with the latest of each accepted, unless
  it's to be rerun by then. That holds even if it was measured under a warning.
- **to be rerun** if it's flagged, or if the assay was stopped when it was measured, or stops before
  its release. So run controls *before* a routine recalibration, lot change or supplied target too.
  Log a rerun under the same name.
- **waiting** otherwise.

A release is final, even if a pattern fails later. So without `warn 1-2s`, the first of two high
controls can release results.

Measure every level before you repeat a warned one. A repeat takes its place in a pattern like any
other control, so a good one can hide a failure across levels. Low at +2.5 SD and then high at
-2.5 SD breaks `R-4s`, but with a good repeat of low between them, both are only warnings. The same
goes for `2-2s`.

So among the controls that are due, the next steps put warned levels last, with each group in the
plan's order. A level is warned here if its latest control drew a warning, and no failed control,
lot change, recalibration or supplied target has come since. While a correction is needed, and after
a rerun, the controls are in the plan's order.

## A spoiled sample
If the controls are fine and one measurement isn't, flag it, with any one word for the reason:

    flag glucose S1 clot

A waiting sample moves to To be rerun, as `flagged: clot`, and stays there until it's measured
again. The new measurement has no flag. A sample that's already to be rerun keeps the reason that it
has. A flag is allowed in any status, needs no correction and changes nothing else.

**Flag a sample before the controls that would release it.** A release is final, so a flag on a
released sample is refused. So is one on a name that the assay hasn't measured.

## New control material
Three more lines move a level to new material, within the same log:

    trial glucose low L2 5.4
    adopt glucose low L2
    target glucose low mean 5.5 sd 0.1

- **trial** measures a material meant for that level. It's neither a control nor a sample, and
  affects neither. It's *counted* when a sample in its place would be released, *waiting* while that
  would wait, and *lost* if that would need a rerun. So run your usual controls around your trials.
- **adopt** makes the mean and SD of the material's counted trials the level's target, and uses up
  all of its trials. It's refused with fewer than 20 counted, or if the SD rounds to 0 or is too
  large for a plan. It changes no status and no sample's standing.
- **target** supplies a target directly, such as the maker's. That stops the assay until every level
  has been accepted again, even if the numbers are unchanged.

Either change holds for the level's later controls. Earlier ones keep their verdicts, and patterns
carry on, with each control measured in SDs from its own target. Neither change is a correction.

The report's Trials section counts the trials that aren't used up, and Target changes lists each
change with the number of the assay's next control.

## Names
Case and spaces count in the name of an assay, a level or a sample, so S1 and s1 are two samples.
**They don't for a lot or a control material.** There, case and any spaces at either end are
disregarded, so G-101 and g-101 are one lot. Spaces inside a name, which only the library allows,
always count.

Any name is the same however its accents are typed: in a file, in a plan that's built in code, in an
event, and when you ask an assay for a sample or a target. An assay, a level or a sample is kept
under its *composed* spelling (Unicode's NFC), in which e followed by U+0301 becomes é, U+00E9.
Reports, plans and lists all have that spelling.

A line of either file is refused if a word has an invisible character, such as a zero-width space,
U+2800 or U+FFF9 to U+FFFB.

## Limits
The program doesn't point out any of these, so watch for them yourself.
- **An adoption takes every counted trial, however wild, so check the adopted SD.** A trial can't be
  flagged or withdrawn. Twenty trials near 5.5 and one that's mistyped as 55 give an SD of 10.8, and
  a control that reads 30 then only draws a warning.
- **A good control on a failed lot can hide a pattern on another lot.** Two controls on lot B that
  are each 2.5 SD high break `2-2s`. If the lab goes back to a failed lot A between them, and
  measures a good control of that level there, both are only warnings.
- **A pattern that spans two lots fails only the second.** A high control on lot A and then one on
  lot B fail lot B alone. Going back to lot A counts as a correction, and the rules start afresh, so
  results can be released there with no recalibration.
- **A plan with no rule for a single control can accept one that's any distance out.** With neither
  `1-2s` nor `1-3s`, a control that's 168 SD out can release results, and the report doesn't mention
  it. So give every assay such a rule.
- **Using the name of a sample that's to be rerun replaces it, and leaves no trace.** The program
  takes the new measurement for the rerun. If it was really another student's S1, the first S1 is no
  longer in any list.
- **A failed lot passes for a new one under a name that only looks the same, or differs only by
  Turkish case.** G-101 typed with an en dash is another lot, and so is KIT1 after kıt1. Changing to
  that name counts as a correction.
- **Composing respells more than accents, and in a log it respells values too.** The ohm sign,
  U+2126, becomes the Greek letter omega, U+03A9, in a name and in a log's values and reasons. Two
  samples whose names differ only in such a way, as by U+FA19 and U+795E, are one sample.

## The library
[standing.stet](standing.stet) lists what the library offers. It reads no files, and you can build a
plan with `Plan.new` in place of parsing one. In your own project, run
`stet add THIS_FOLDER lab/standing`, and then write:

```stet
import lab/standing { Lab }

fn main() {
  var bench = Lab.new(standing.parse_plans("assay glucose\nlevel low mean 5 sd 0.2\nreject 1-3s"))
  bench.record("glucose", :control("low", 5.1))
  bench.record("glucose", :sample("S1", "5.4"))

  glucose = bench.assays["glucose"]
  Console.print(glucose.status().name)                  // trusted
  Console.print(glucose.lists().waiting[0].name)        // S1
  Console.print("{standing.next_steps(glucose).size}")  // 1, which is to pass the low control
}
```

A lab's `assays` is a plain map, whose keys have the composed spelling, so look an assay up by its
plan's `name`. An event is refused, as `:illegible_name`, if its lot, sample or material name is
empty, only spaces, or has a line break or a character that a log refuses. It may have spaces within
it.

The events for new material are `:trial(level, material, value)`, `:adoption(level, material)` and
`:supplied_target(level, target)`. An assay's `trials()` and `target_changes` are the report's two
lists. `target(level)` is a level's present target, while `plan` keeps the original ones.

The event for a spoiled sample is `:flag(sample, reason)`, and the sample's standing is then
`:rerun(:flagged(reason))`.

A value or a reason may be any text, and you read it back unchanged. Wherever your text is printed,
in the report or in a refusal's message, a line break or another control character shows as U+FFFD.

## How far to trust it
Stet's compiler proves some rules for every plan, with any number of levels, and for every order of
events. The proofs start from a plan that has been read and a line's words, and stop before the
report is written. So they cover the decisions, while reading the files and printing the report are
only tested. They don't rule out a crash, a call that never ends or running out of memory.

### What is proved
Samples:
- A released result has an accepted control of every level before it and after it, with no failed
  control, lot change, recalibration or supplied target in between. Warnings may come in between.
- A released result is never changed or taken back.
- Once a control has failed on a lot, no result measured later on that lot is released unless the
  assay was recalibrated in between. That includes a failure from before the first lot was named.
- Every sample is in exactly one list, once. Samples are told apart by the composed spellings of
  their names, whether those come in a log or an event.
- A sample that's to be rerun stays that way, with the same reason, until it's measured again.
- Each assay's status and each sample's list are just as "How it decides" says. So nothing is
  stopped, held back or sent for a rerun without cause.

Controls:
- Each kind of rule is broken exactly when the table under "The plan" says, whatever its numbers.
- The rules start afresh only at the first correction after a failed control. They look back over
  every control since then, even those on a failed lot.
- A control is accepted exactly when it breaks no rule. It fails exactly when it breaks a rejection
  rule, and that stops the assay.
- No control is ever struck from the record or judged again. After a failure, no number of repeats
  restarts the assay.
- The lot in use is the last one named. An assay needs a correction exactly when that lot has failed
  since the last recalibration.

Flags:
- A flag sends a waiting sample for a rerun, with its value and the flag's reason. When it's
  measured again, the new measurement has no flag.
- A flag is refused only if the assay or the sample is unknown, or the sample is released.
- Recording a flag changes no other sample, no trial, no verdict and no status.

Trials and targets:
- An adopted target is the exact mean and SD of all the material's counted trials, rounded to 6
  places. Each of those trials has accepted controls on both sides, as a released result does.
- An adoption uses up its material's trials, and no others. It's refused only for an unknown assay
  or level, a name that no material can have, fewer than 20 counted trials, or an SD that rounds to
  0 or is too large.
- Recording a trial or an adoption changes no status and no sample, and adds no control.
- Each control is judged by its level's latest target, which is the plan's until it's changed.
- Each change of target is listed once, in order. None corrects a failure or wipes out a pattern.

Next steps:
- The steps begin with any correction that's needed. Then comes a control of each level that keeps
  the assay from being trusted or a waiting sample from being released, with warned levels last
  unless a correction is needed. Last come any reruns, with a control of every level after them.
- There are no steps exactly when the assay is trusted and all its samples are released. Trials may
  still be waiting.

The log and events:
- A line is either recorded once, just as its words say, or reported as a mistake. After a mistake,
  the command prints no report.
- An event goes to the assay and the level or sample that it names, however their accents are typed,
  and changes no other assay. A refused event changes nothing.
- Apart from the spelling of that level's or sample's name, an event is recorded just as it's given.
  That includes its value, its reason, its target, and the spelling of a lot or of a new material.
- An event is refused if its lot, sample or material name is empty, only spaces, or has a line break
  or an invisible or unprintable character. So no such name is ever on record.

### What is only tested
Reading the files:
- A plan is read as it's written, and a rule's name, such as `10x`, gives the right kind and
  numbers.
- A log is split into the right lines and words. Every line is recorded in order, and each good one
  is accepted.
- A log whose last event has no line ending is refused, wherever in that line it's cut.

Names:
- A name in a file can't pass for another by its spaces or its invisible characters, and nor can a
  lot or a material by its case or by how an accent was typed. Characters that look alike, such as O
  and 0, aren't caught.
- An event's name may have just the characters that a log may, apart from a line break.
- The right trials are taken to belong to one material, and different levels' trials are never
  pooled.

The report:
- The printed report is right, and so is the order of the samples in each list. A separate, slow
  model checks those on random logs, for one to four levels. It doesn't check how steps are worded,
  or any reason for a rerun other than a flag.
- The list of trials has the right counts, order and spelling. That model checks those too.
- A caller's text, of any length, adds no line to the report or to a refusal's message.

Whole logs:
- Taking the trials out of a log that adopts nothing loses only the Trials section.
- Taking the flags out of a log changes no other sample, trial, verdict or status later.
- Following the next steps, with good controls, releases every sample, for one to four levels.

The command and the library:
- The error messages and exit codes are right, and the two examples on this page run as shown.
- The command handles logs of half a million samples or trials, 250,000 flags and 100,000 failed
  lots.
- The library can be used from another project.

[NOTES.md](NOTES.md) has the rules that must always hold, and the finer ones that this page leaves
out.
