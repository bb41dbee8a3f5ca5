import ./log_file
import ./plan_file

fn report_for(plan_text: Str, log: Str) -> Text {
  var bench = Lab.new(plan_file.parse(plan_text))
  log_file.replay(edit bench, log)
  render(bench)
}

const one_level = "assay a\nlevel low mean 0 sd 1\nreject 1-3s\n"

test "one very long value doesn't stretch the other rows" {
  printed = report_for(one_level, "sample a S1 {"ACGT".repeat(50)}\nsample a S2 7")
  expect printed.lines()[2..4] == [
    "    S1  {"ACGT".repeat(50)}  measured while the assay was stopped",
    "    S2  7  measured while the assay was stopped",
  ]
}
