# Reviews

## 2027-01-08, at 1087b38: no bug found
Tried, on the built command unless it says otherwise:
- 4,000 random logs of up to 900 lines, for one to three assays of one to five levels, with every
  kind of line and rule, and controls on a limit or a millionth off it. Each report matched a
  separate model in exact fractions, apart from spacing, which wasn't compared.
- The largest numbers, odd spellings of numbers and rules, CR LF, a byte order mark, comments, wide
  and accented names, and names such as `flag`.
- A log that's empty, cut short or given twice, a plan given as the log or through a link, and the
  report piped back in.
- A million flagged samples, one sample flagged and rerun 500,000 times, 300,000 failed lots, 50,000
  assays and 1,000 levels. None took more than 2 s.
- The library from another project, with a plan built in code, refused events, and a status and a
  sample read after each of 300,000 batches.

### For the owner to decide
An owner could have wanted each of these, but each could hurt a user. They use the glucose plan in
README.md, and leave out the assay's name. "good" is low 5.0 and then high 15.0, and "S1" is
`sample glucose S1 5.4`.

1. **A spoiled result can't be recalled once it's released** (NOTES.md's open question). In good,
   S1, good, flag S1 clot, the flag is refused and there's no report, for any assay. If the lab
   deletes that line, 5.4 stays under Released with no mark on it. Should a flag recall a release?
2. **The next steps go against README.md's advice on warnings.** After good, S1, low 5.5, the steps
   are to pass low and then high, but README.md says to measure every level before repeating a
   warned one. Say that high then reads 16.25. In README.md's order that breaks `2-2s`, and S1 is to
   be rerun. In the steps' order (low 5.0, high 16.25, high 15.0) it's only a warning, and S1 is
   released. Should the steps put the warned level last?
3. **A log that's cut off in its last number can release a result.** In good, S1, high 15.0,
   low 5.8, the assay stops and S1 is to be rerun. If the file ends at `control glucose low 5.`, as
   it might while it's being written or copied, the assay is trusted and S1 is released, with exit
   code 0. Should a last line with no line ending be refused, or draw a warning?
4. **A good control on a failed lot can hide a pattern on another lot.** In lot A, low 5.8, lot B,
   low 5.5, lot A, lot B, low 5.5, the last control breaks `2-2s`. Add low 5.0 after the second
   lot A, and it's only a warning, so going on with good, S1, good releases S1. The ticket on failed
   lots said that such controls "don't count", and NOTES.md says that the visit "wipes out no
   pattern". Should they be left out of later patterns?
5. **A mistyped trial can't be withdrawn, and is adopted without a warning.** Take good, twenty
   trials of low that read 5.4 and 5.6 in turn, one that reads 55, good, and adopt. The target is
   mean 7.857143 and sd 10.802248, so low 30 then draws only a warning. `flag` doesn't take trials.
6. **A failed lot passes for a new one if it's typed with a character that looks alike** (README.md
   names this gap). In lot G-101, low 5.8, lot G–101 (with an en dash), good, S1, good, S1 is
   released.
7. **A library caller's text can add a row to the report.** The library takes any text for a flag's
   reason, and not just one word. With 80 letters, a line break and `S7  1.0`, `render` prints
   `S7  1.0` as a row of its own, though there's no such sample. In a short reason the line break is
   replaced. The command can't be given such a reason.
