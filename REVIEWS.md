# Reviews

## 2027-01-08, at 1087b38: no bug found
Tried, on the built command unless it says otherwise:
- 4,000 random logs of up to 900 lines, for one to three assays of one to five levels, with every
  kind of line and rule, and controls on a limit or a millionth off it. Each report matched a
  separate model in exact fractions, apart from spacing, which wasn't compared.
- The largest numbers, odd spellings of numbers and rules, CR LF, a byte order mark, comments, wide
  and accented names, and names such as `flag`.
- A log that's empty, cut short or given twice, a plan given as the log or through a link, and the
  report piped back in.
- A million flagged samples, one sample flagged and rerun 500,000 times, 300,000 failed lots, 50,000
  assays and 1,000 levels. None took more than 2 s.
- The library from another project, with a plan built in code, refused events, and a status and a
  sample read after each of 300,000 batches.

### For the owner to decide
An owner could have wanted each of these, but each could hurt a user. They use the glucose plan in
README.md, and leave out the assay's name. "good" is low 5.0 and then high 15.0, and "S1" is
`sample glucose S1 5.4`.

1. **A spoiled result can't be recalled once it's released** (NOTES.md's open question). In good,
   S1, good, flag S1 clot, the flag is refused and there's no report, for any assay. If the lab
   deletes that line, 5.4 stays under Released with no mark on it. Should a flag recall a release?
2. **The next steps go against README.md's advice on warnings.** After good, S1, low 5.5, the steps
   are to pass low and then high, but README.md says to measure every level before repeating a
   warned one. Say that high then reads 16.25. In README.md's order that breaks `2-2s`, and S1 is to
   be rerun. In the steps' order (low 5.0, high 16.25, high 15.0) it's only a warning, and S1 is
   released. Should the steps put the warned level last?
3. **A log that's cut off in its last number can release a result.** In good, S1, high 15.0,
   low 5.8, the assay stops and S1 is to be rerun. If the file ends at `control glucose low 5.`, as
   it might while it's being written or copied, the assay is trusted and S1 is released, with exit
   code 0. Should a last line with no line ending be refused, or draw a warning?
4. **A good control on a failed lot can hide a pattern on another lot.** In lot A, low 5.8, lot B,
   low 5.5, lot A, lot B, low 5.5, the last control breaks `2-2s`. Add low 5.0 after the second
   lot A, and it's only a warning, so going on with good, S1, good releases S1. The ticket on failed
   lots said that such controls "don't count", and NOTES.md says that the visit "wipes out no
   pattern". Should they be left out of later patterns?
5. **A mistyped trial can't be withdrawn, and is adopted without a warning.** Take good, twenty
   trials of low that read 5.4 and 5.6 in turn, one that reads 55, good, and adopt. The target is
   mean 7.857143 and sd 10.802248, so low 30 then draws only a warning. `flag` doesn't take trials.
6. **A failed lot passes for a new one if it's typed with a character that looks alike** (README.md
   names this gap). In lot G-101, low 5.8, lot G–101 (with an en dash), good, S1, good, S1 is
   released.
7. **A library caller's text can add a row to the report.** The library takes any text for a flag's
   reason, and not just one word. With 80 letters, a line break and `S7  1.0`, `render` prints
   `S7  1.0` as a row of its own, though there's no such sample. In a short reason the line break is
   replaced. The command can't be given such a reason.

## 2027-01-08, at c04571a: one bug, in the library
This looked where the review above didn't. Tried, on the built command unless it says otherwise:
- Signals while reading or writing, a terminal, a named pipe, a reset socket, closed and
  non-blocking streams, a limit on file size, and input or output that stalls for two minutes. Each
  gave the whole report or didn't exit with 0.
- 3,000 random logs for each of these, with no differences: the report is the same as before flags
  (0ea0dd2) and before trials (2a4237f) if the log has none; columns line up, with wide names too;
  two interleaved assays report as each does alone; and typing the printed steps back in leaves none.
- 18,000 plans or logs with damaged bytes. Each gave a report, or a line number and exit code 1.
- Every cased letter against its other cases, and every format character, in a name.
- A million failures, targets or recalibrations, a 40 MB value and 50,000 adoptions, each in under
  2 s. A million controls under `900of1000x` took 9 s.
- The library from another project: events mixed with `replay`, going on after a mistake, a copied
  lab, and the next steps after each of 5,000 batches (under 5 s in all).

### Bugs
1. **The same name is two samples if it's given once in a log and once in an event.** It takes an
   accent typed as a letter and a mark, and a library caller who uses both `replay` and `record`.
   The command isn't affected.

   ```stet
   name = "Re\u{301}my"
   var bench = Lab.new(standing.parse_plans("assay g\nlevel low mean 5 sd 0.2\nreject 1-3s"))
   standing.replay(edit bench, "control g low 5\nsample g {name} 5.4\n")
   bench.record("g", :flag(name, "clot")) catch e { Console.print("{e}") }
   bench.record("g", :sample(name, "6.1"))
   bench.record("g", :control("low", 5))
   Console.print(standing.render(bench))
   ```

   - **The right answer** is that the flag is accepted, and the only row is `Rémy  6.1`, under
     Released, as it is with `name = "R\u{e9}my"`. The caller gave the very same bytes each time.
     SPEC.md says that every sample is in exactly one list, and README.md that a flag is refused
     only if the assay or the sample is unknown, or the sample is released.
   - **The program** refuses the flag with `the assay hasn't measured a sample named Rémy`. It then
     accepts the second measurement, and releases both `Rémy  5.4`, the clotted one, and `Rémy  6.1`.
   - With no flag, nothing is refused at all. Replay low 5, Rémy 5.4, low 5.8, recalibrate, low 5,
     and then record Rémy 6.1 and low 5. Rémy is under both Released and To be rerun, and the steps
     still say to rerun it.
   - It goes the other way too: a log can't flag that name if an event measured it. And an assay
     with that name in `parse_plans` is unknown to `record`.

### For the owner to decide
These use the plan and the shorthand of the seven above, which are still open.

8. **A pattern that spans two lots counts only against the second.** In lot A, good, S1, low 5.5,
   lot B, low 5.5, `2-2s` fails lot B. Going back to lot A is then a correction, and the rules start
   afresh. So lot A, low 5.5, good, S1, good releases S1, after three high controls in a row and no
   recalibration. Should such a failure count against both lots?
9. **A plan needn't limit how far out one control may be.** With `reject 2-2s R-4s 4-1s 10x` and no
   `warn` line, take good, S1, low 5.0, high 99. The last control is 168 SD out and is accepted, so
   S1 is released, and the report doesn't mention it. Should such a plan draw a warning?
10. **A name that's used again replaces a sample that's to be rerun, and leaves no trace.** In good,
    low 5.8, S1, S1 9.9, the only row is `S1  9.9`. If the second was another student's S1, the
    first is in no list. While the assay is trusted, that slip is refused. Should the report mark
    a sample that was measured again?
11. **There are more ways for a failed lot to pass for a new one,** beside those in 6. In lot X,
    low 5.8, lot Y, good, S1, good, S1 is released if X and Y are `kıt1` and `KIT1`, which differ
    only by case in Turkish. So it is if Y is X followed by U+2800 or U+FFF9, which usually show as
    nothing, though NOTES.md says that an invisible character is refused. A library caller's Y may
    also be empty, or X followed by a zero-width space. Should the library check names as a file does?
12. **More than accents are respelled in a file.** The value `10kΩ` with the ohm sign, U+2126, is
    printed with U+03A9, though NOTES.md says "as they were written". Sample names that differ only
    by U+FA19 and U+795E, two forms of a character in Japanese surnames, are one sample. So one can
    replace the other, as in 10.
