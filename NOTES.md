# Notes

## Open questions
1. **Is a control that only draws a warning "accepted"?** Here it isn't: it stops nothing and
   releases nothing, and results wait until that level passes cleanly. Many labs release on a
   warning, but then the first of two high controls in a row would release results.
2. **Should a long pattern recall results?** When the tenth control on one side fails, the nine
   before it were accepted at the time, and what they released stays released. Only the results
   that are still waiting are rerun.
3. **What corrects a failure?** The spec names recalibrations and lot changes, so either does, and
   nothing else. A lab that blames a bad control vial still has to do one of them.

## Rules that must always hold
1. A result is released only when an accepted control of every level comes before it and after it,
   with no failed control, lot change or recalibration in between.
2. A control that breaks one of the lab's rules is never accepted, and one that breaks a rejection
   rule stops the assay.
3. Repeating a failed control never erases the failure. It stays on record, the assay stays stopped
   until it's corrected, and the suspect samples stay suspect until they're measured again.
4. Every sample is in exactly one list: released, waiting or to be rerun.
5. A released result is never changed or taken back.
6. What happens to one assay never affects another.
