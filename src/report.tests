import ./log_file
import ./plan_file

fn report_for(plan_text: Str, log: Str) -> Text {
  var bench = Lab.new(plan_file.parse(plan_text))
  log_file.replay(edit bench, log)
  render(bench)
}

const one_level = "assay a\nlevel low mean 0 sd 1\nreject 1-3s\n"

test "one very long value doesn't stretch the other rows" {
  printed = report_for(one_level, "sample a S1 {"ACGT".repeat(50)}\nsample a S2 7")
  expect printed.lines()[2..4] == [
    "    S1  {"ACGT".repeat(50)}  measured while the assay was stopped",
    "    S2  7  measured while the assay was stopped",
  ]
}

test "a long word in any column costs the report little more than its own size" {
  long = "x".repeat(each(1_000, 10_000))
  plan_text = one_level + "level {long} mean 0 sd 1"
  var log = "control a {long} 0\ncontrol a low 0\n"
  for number in 0..100 { log.add("sample a S{number} 1\n") }

  // These leave the samples waiting, released and to be rerun.
  ending = each("", "control a {long} 0\ncontrol a low 0\n", "control a low 9\n".repeat(100))
  extra = each("sample a {long} 1\n", "sample a T {long}\n", "control a {long} 9\n")
  expect report_for(plan_text, log + extra + ending).size
    <= report_for(plan_text, log + ending).size + 10 * long.size
}
