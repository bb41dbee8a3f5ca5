# Notes

## Open questions
None.

## Rules that must always hold
1. A result is released only when an accepted control of every level comes before it and after it,
   with no failed control, lot change, recalibration or supplied target in between.
2. A control that breaks one of the lab's rules is never accepted, and one that breaks a rejection
   rule stops the assay.
3. Repeating a failed control never erases the failure. It stays on record, the assay stays stopped
   until it's corrected, and the suspect samples stay suspect until they're measured again.
4. Every sample is in exactly one list: released, waiting or to be rerun.
5. A released result is never changed or taken back, even if a pattern fails later.
6. What happens to one assay never affects another.
7. Once a control has failed on a lot, no result measured later on that lot is released unless the
   assay was recalibrated between the failure and the measurement. That includes a failure from
   before the first lot was named.
8. Following the next steps, with good controls, releases every sample.
9. An adopted target comes only from trials that have an accepted control of every level before and
   after them, with no failed control, lot change, recalibration or supplied target in between.
10. No change of target alters an earlier verdict, takes back a release, corrects a failure or wipes
    out a pattern.
11. Take the trials out of a log that adopts nothing, and its report loses only the Trials section.
12. No number of good controls takes a flagged sample out of To be rerun. Only measuring it again
    does.
13. A flag changes no other sample, no trial, no verdict and no status, then or later.
14. No report comes from a log whose last event has no line ending.
15. A name means the same sample in a log and in an event.

## Other rules
- A result that's measured under a warning is released by the next accepted controls.
- A control exactly on a limit is within it. One exactly on the mean ends a run on one side, and two
  equal distances end a trend. Distances are compared exactly, and not as they're printed.
- A round, for `R-4s`, is the last controls measured: as many as there are levels, and at least two.
  Samples between them don't end it.
- The rules look back through routine recalibrations and lot changes. They start afresh only at the
  first correction after a failed control. So going to a failed lot and away again, with no control
  failing, wipes out no pattern.
- Controls are judged while an assay is stopped too, and a failure after a correction needs another.
- A level's mean and SD hold until a target is adopted or supplied for it, whatever the reagent lot.
- A counted trial stays counted through later failures, lot changes, recalibrations and supplied
  targets, so one adoption may pool trials from both sides of those.
- An adopted mean and SD are each worked out exactly from the trials, and then rounded to 6 places,
  halves away from zero. The SD divides by n − 1.
- An adoption uses up its material's waiting and lost trials too. A supplied target uses up none.
- Materials are told apart as lots are, within their own assay and level. The report orders and
  spells them by their first trial that isn't used up, even if that one was lost.
- Lots are told apart without regard to case, so A and a are one. Naming the lot in use is refused.
- Measuring a waiting or released sample again is refused, so a replicate needs a name of its own.
- A sample that's to be rerun keeps its first reason, through any flag, failure or change, until
  it's measured again.
- A sample's name belongs to its assay, so S1 can be released for glucose and waiting for protein.
- In a file, names are single words, and any kind of space ends a word. A plan file refuses the same
  invisible characters as a log, and either allows them in a comment.
- In an event, a tab counts as a space, so a name may have one. A lot or a material is printed as
  the event spelled it.
- In a log, a sample's value and a flag's reason are each any one word, and are printed as they were
  written, but with their accents composed. Printing leaves out the direction marks U+200E, U+200F
  and U+061C, which only a library caller can give.
- Means, SDs and the values of controls and trials are read exactly, with up to 6 decimal places and
  a size of up to about 9 trillion. A rule's limit has up to 2 places. Anything more is refused, and
  never rounded. An adopted SD has the same limit on its size.
- The report rounds a control's distance away from zero, lists samples in the order in which they
  were first measured, and leaves out empty sections. A section's columns aren't lined up if an
  entry is more than 80 characters wide.
