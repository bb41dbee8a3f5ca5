# Notes

## Rules that must always hold
1. A result is released, or a trial goes into an adopted target, only when an accepted control of
   every level comes before it and after it, with no failed control, lot change, recalibration or
   supplied target in between.
2. A control that breaks one of the lab's rules is never accepted, and one that breaks a rejection
   rule stops the assay.
3. No repeat of a control, and no change of target, erases a failure. It stays on record, and the
   assay stays stopped until it's corrected. Once a control has failed on a lot, no result measured
   later on that lot is released unless the assay was recalibrated between the failure and the
   measurement. That includes a failure from before the first lot was named.
4. What's decided stays decided. A released result is never changed or taken back, even if a pattern
   fails later. No change of target alters an earlier verdict or wipes out a pattern.
5. A sample that's to be rerun, whether for its controls or for a flag, stays so until it's measured
   again. No number of good controls takes it out of that list.
6. Every sample is in exactly one list: released, waiting or to be rerun. A name means the same
   sample in a log and in an event.
7. Following the next steps, with good controls, releases every sample.
8. What happens to one assay never affects another.
9. Take the trials out of a log that adopts nothing, and its report loses only the Trials section.
10. A flag changes no other sample, no trial, no verdict and no status, then or later.
11. No report comes from a log whose last event has no line ending.

## Other rules
Controls:
- A control exactly on a limit is within it. One exactly on the mean ends a run on one side, and two
  equal distances end a trend. Distances are compared exactly, and not as they're printed.
- Samples between controls don't end a round, for `R-4s`.
- Controls are judged while an assay is stopped too, and a failure after a correction needs another.

Samples and lots:
- Measuring a waiting or released sample again is refused, so a replicate needs a name of its own.
- A sample's name belongs to its assay, so S1 can be released for glucose and waiting for protein.
- Naming the lot in use is refused.

Trials:
- A counted trial stays counted through later failures, lot changes, recalibrations and supplied
  targets, so one adoption may pool trials from both sides of those.
- An adopted mean and SD are rounded with halves going away from zero. The SD divides by n − 1.
- A supplied target uses up no trials.
- A material belongs to its assay and its level. The report orders and spells materials by their
  first trial that isn't used up, even if that one was lost.

Words and numbers:
- In a file, any kind of space ends a word, and a comment may have invisible characters.
- In a log, a sample's value is any one word.
- In an event, a tab counts as a space, so a name may have one. A lot or a material is printed as
  the event spelled it.
- Means, SDs and the values of controls and trials are read exactly, with up to 6 decimal places and
  a size of up to about 9 trillion. A rule's limit has up to 2 places. Anything more is refused, and
  never rounded.

The report:
- It rounds a control's distance away from zero, lists samples in the order in which they were first
  measured, and leaves out empty sections.
- A section's columns aren't lined up if an entry is more than 80 characters wide.
- Printing leaves out the direction marks U+200E, U+200F and U+061C, which only a library caller can
  give.
