// Replays a log, which has a line for each thing that happened, in order.
import ./assay { Event }
import ./lab { Lab }
import ./lines { Line, LineError }

// Stops at the first line that's wrong or refused, since it may have been a failed control. The
// lines before it stay recorded.
pub fn replay(edit into: Lab, file: [u8]) fails LineError {
  lines.each_line(file, line => {
    event = parse_event(line)
    into.record(line.words[1], event) catch refusal { fail line.error("{refusal}") }
  })
}

fn parse_event(line: Line) -> Event {
  match line.words {
    ["control", _, level, value] => :control(level, line.amount(value))
    ["sample", _, name, value] => :sample(name, value)
    ["lot", _, lot] => :lot_change(lot)
    ["recalibrate", _] => :recalibration
    ["control", ..] => fail line.error("expected: control ASSAY LEVEL NUMBER")
    ["sample", ..] => fail line.error("expected: sample ASSAY NAME VALUE")
    ["lot", ..] => fail line.error("expected: lot ASSAY NAME")
    ["recalibrate", ..] => fail line.error("expected: recalibrate ASSAY")
    else => fail line.error("expected control, sample, lot or recalibrate")
  }
}
