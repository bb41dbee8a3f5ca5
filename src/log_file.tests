import ./assay { Sample }
import ./helpers { lab_after_log, new_lab }
import ./lab { RepeatedAssay }
import ./plan_file
import ./report

const two_assays = """
  assay a
  level mid mean 10 sd 1
  reject 1-3s
  assay b
  level mid mean 50 sd 1
  reject 1-3s
  """

fn problem(log: Str) -> Text {
  _ = lab_after_log(two_assays, log) catch error { return "{error}" }
  "none"
}

test "interleaved assays keep their own controls, lots and samples" {
  assays = lab_after_log(two_assays, """
    lot a A-1
    control a mid 10
    control b mid 50
    sample a S1 <0.10
    sample b S1 7
    control b mid 10
    recalibrate b
    control a mid 10
    """).assays
  expect assays["a"].sample("S1") == Sample { name: "S1", value: "<0.10", standing: :released }
  expect assays["b"].sample("S1")?.standing == :rerun(:control_failed)
  expect assays["a"].lot == "A-1" and assays["b"].lot is none
  expect not assays["b"].timeline.needs_correction
}

test "a lot fails, and is cleared, in its own assay alone" {
  assays = lab_after_log(two_assays, """
    lot a A
    control a mid 99
    lot a B
    lot b A
    recalibrate b
    lot a A
    control a mid 10
    """).assays
  expect assays["a"].status() == :stopped

  log = "lot a A\ncontrol a mid 99\nlot b A\ncontrol b mid 50"
  expect lab_after_log(two_assays, log).assays["b"].status() == :trusted
}

test "a lab can't have two assays of one name" {
  plans = plan_file.parse(two_assays)
  expect Lab.new(plans + plans) fails RepeatedAssay { name: "a" }
}

test "a line of the wrong shape is reported" {
  expect problem("control a mid") == "line 1: expected: control ASSAY LEVEL NUMBER"
  expect problem("sample a S1 5 mg") == "line 1: expected: sample ASSAY NAME VALUE"
  expect problem("lot a #12") == "line 1: expected: lot ASSAY NAME"
  expect problem("recalibrate") == "line 1: expected: recalibrate ASSAY"
  expect problem("contrl a mid 99")
    == "line 1: expected control, sample, lot, recalibrate, trial, adopt, target or flag"
}

test "a trial needs a known level, a material and a number" {
  expect problem(each("trial a mid 5", "trial a mid M 5 mg"))
    == "line 1: expected: trial ASSAY LEVEL MATERIAL NUMBER"
  expect problem("trial a mid M <5").starts_with("line 1: <5 isn't a number")
  expect problem("trial c mid M 5") == "line 1: the plan has no assay named c"
  expect problem("trial a low M 5") == "line 1: the assay has no control level named low"
}

test "an adoption needs a known level, and a material that has had trials" {
  expect problem(each("adopt a mid", "adopt a mid M 5"))
    == "line 1: expected: adopt ASSAY LEVEL MATERIAL"
  expect problem("adopt c mid M") == "line 1: the plan has no assay named c"
  expect problem("adopt a low M") == "line 1: the assay has no control level named low"
  expect problem("adopt a mid M") == "line 1: material M has 0 counted trials, and needs 20"
}

test "a material's trials count in their own assay alone" {
  log = "control a mid 10\ntrial a mid M 1\ncontrol a mid 10\n"
  expect problem(log + "adopt a mid m") == "line 4: material M has 1 counted trial, and needs 20"
  expect problem(log + "adopt b mid M") == "line 4: material M has 0 counted trials, and needs 20"
}

test "a target is written as in the plan" {
  expect problem(each("target a mid 6 1", "target a mid sd 1 mean 6", "target a mid mean 6 sd 1 x"))
    == "line 1: expected: target ASSAY LEVEL mean NUMBER sd NUMBER"
  expect problem("target a mid mean 6 sd {each("0", "-1")}") == "line 1: the sd must be above 0"
  expect problem("target a mid mean 6.0000001 sd 1").starts_with("line 1: 6.0000001 isn't a number")
  expect problem("target c mid mean 6 sd 1") == "line 1: the plan has no assay named c"
  expect problem("target a low mean 6 sd 1") == "line 1: the assay has no control level named low"
}

test "a flag needs one word for its reason, and a sample that its own assay has measured" {
  log = "sample a S1 1\n"
  expect problem(log + each("flag", "flag a S1", "flag a S1 small clot", "flag a S1 #2"))
    == "line 2: expected: flag ASSAY SAMPLE REASON"
  expect problem(log + "flag c S1 clot") == "line 2: the plan has no assay named c"
  expect problem(log + "flag b S1 clot") == "line 2: the assay hasn't measured a sample named S1"
  expect problem(log + "flag a S1 clot  # It was a small one.") == "none"
}

test "a refused event is reported" {
  expect problem("recalibrate c") == "line 1: the plan has no assay named c"
  expect problem("control a low 1") == "line 1: the assay has no control level named low"
  expect problem("lot a A\nlot a A") == "line 2: lot A is already in use"
  expect problem("control a mid 10\nsample a S1 1\nsample a S1 2")
    == "line 3: sample S1 isn't due for a rerun, so a second measurement needs a name of its own"
}

test "a replay keeps the lines before a mistake, and none after it" {
  var bench = new_lab(two_assays)
  mistake = each("control a mid 9,9", "control a low 10", "recalibrate a now")
  expect replay(edit bench, "lot a A\n{mistake}\nlot a B\n") fails LineError { number: 2, .. }
  expect bench.assays["a"].lot == "A" and bench.assays["a"].controls.is_empty()
}

test "the lot in use doesn't correct a failure when it's typed a little differently" {
  lot = each("G-101\u{a0}", "G-101\u{200b}", "g-101")
  log = "lot a G-101\ncontrol a mid 99\nlot a {lot}"
  expect lab_after_log(two_assays, log) fails LineError { number: 3, .. }
}

test "a released sample can't get into a second list under a name that looks the same" {
  name = each("\u{c9}1\u{a0}", "\u{c9}\u{200b}1", "E\u{301}1")
  log = "control a mid 10\nsample a \u{c9}1 5\ncontrol a mid 10\nsample a {name} 7"
  expect lab_after_log(two_assays, log) fails LineError { number: 4, .. }
}

test "a lone CR can't hide an event in a last comment" {
  var bench = new_lab(two_assays)
  expect replay(edit bench, "lot a A\n# note\rcontrol a mid 99") fails LineError { number: 2, .. }
}

test "a byte order mark is no part of a first line that has no ending" {
  var bench = new_lab(two_assays)
  expect replay(edit bench, "\u{feff}" + each("", "# note")) succeeds
  expect replay(edit bench, "\u{feff}recalibrate a") fails LineError { number: 1, .. }
  expect replay(edit bench, "\n\u{feff}") fails LineError { number: 2, .. }
}

// A log can have these lines in any order. Each @ stands for the line's number.
table Row     | text: Str                             | has_event: Bool {
  good        | "control a mid 10"                    | true
  failure     | "control a mid 100  # Tr\u{e8}s haut" | true
  sample      | "  sample a R\u{e9}my-@ 5.45"         | true
  flag        | "flag a S1 clotted"                   | true
  lot         | "lot a \u{79d1}@"                     | true
  recalibrate | "recalibrate a"                       | true
  trial       | "trial a mid M 10.5"                  | true
  target      | "target a mid mean 10 sd 1.5"         | true
  comment     | " # control a mid 99"                 | false
  blank       | " \t"                                 | false
}

test "wherever a log is cut, just its whole lines are recorded, and a part of an event is refused" (
  rows: List<Row>,
  is_from_windows: Bool,
) {
  var whole = "sample a S1 1\n"
  for index, row in rows.first_items(8) {
    number = index + 2
    line = row.text.replace("@", "{number}") + if is_from_windows { "\r\n" } else { "\n" }
    expected = report.render(lab_after_log(two_assays, whole))
    for size in 0..line.size {
      var bench = new_lab(two_assays), refusal: Text? = none
      replay(edit bench, concat([whole, line.bytes[..size]])) catch error { refusal = "{error}" }
      expect report.render(bench) == expected
      if row.has_event and not line.bytes[..size].trim().is_empty() {
        expect refusal?.starts_with("line {number}: the log may be cut off") == true
      } else {
        expect refusal is none
      }
    }

    whole.add(line)
  }
}
