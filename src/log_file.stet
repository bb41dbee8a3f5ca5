// Replays a log, which has a line for each thing that happened, in order.
import ./assay { Event }
import ./lab { Lab }
import ./lines { Line, LineError }
import ./rules { Amount }

// Stops at the first line that's wrong, refused or cut off, since it may have been a failed
// control. The lines before it stay recorded.
pub fn replay(edit into: Lab, file: [u8]) fails LineError {
  claim if succeeds { record_line never failed }

  whole = lines.without_unended_line(file)
  lines.each_line(whole, line => record_line(edit into, line))

  // A part of an event can read as a whole one, as "5." does for 5.8.
  if whole.size < file.size {
    fail LineError {
      number: whole.count(byte => byte == '\n') + 1,
      message: "the log may be cut off, since this line has no ending. "
        + "If it's complete, end the line",
    }
  }
}

fn record_line(edit into: Lab, line: Line) fails LineError {
  // A line is never passed over. Either it's recorded once, as it's written, or it's reported.
  claim if succeeds { Lab.record returned _ }
  claim Lab.record.calls.size <= 1
  claim before Lab.record(_, name, event) {
    line.words.get(1) == name and describes(line.words, event)
  }

  event = parse_event(line)
  into.record(line.words[1], event) catch refusal { fail line.error("{refusal}") }
}

spec fn describes(words: [Str], event: Event) -> Bool {
  match event {
    :control(level, value) =>
      words is ["control", _, named, number] and named == level and Amount.read(number) == value
    :sample(name, value) =>
      words is ["sample", _, named, written] and named == name and written == value
    :lot_change(lot) => words is ["lot", _, named] and named == lot
    :recalibration => words is ["recalibrate", _]
    :trial(level, material, value) => words is ["trial", _, named, written, number]
      and named == level
      and written == material
      and Amount.read(number) == value
    :adoption(level, material) =>
      words is ["adopt", _, named, written] and named == level and written == material
    :supplied_target(level, target) => words is ["target", _, named, "mean", mean, "sd", sd]
      and named == level
      and Amount.read(mean) == target.mean
      and Amount.read(sd) == target.sd
    :flag(name, reason) =>
      words is ["flag", _, named, written] and named == name and written == reason
  }
}

fn parse_event(line: Line) -> Event {
  match line.words {
    ["control", _, level, value] => :control(level, line.amount(value))
    ["sample", _, name, value] => :sample(name, value)
    ["lot", _, lot] => :lot_change(lot)
    ["recalibrate", _] => :recalibration
    ["trial", _, level, material, value] => :trial(level, material, line.amount(value))
    ["adopt", _, level, material] => :adoption(level, material)
    ["target", _, level, "mean", mean, "sd", sd] => :supplied_target(level, line.target(mean, sd))
    ["flag", _, name, reason] => :flag(name, reason)
    ["control", ..] => fail line.error("expected: control ASSAY LEVEL NUMBER")
    ["sample", ..] => fail line.error("expected: sample ASSAY NAME VALUE")
    ["lot", ..] => fail line.error("expected: lot ASSAY NAME")
    ["recalibrate", ..] => fail line.error("expected: recalibrate ASSAY")
    ["trial", ..] => fail line.error("expected: trial ASSAY LEVEL MATERIAL NUMBER")
    ["adopt", ..] => fail line.error("expected: adopt ASSAY LEVEL MATERIAL")
    ["target", ..] => fail line.error("expected: target ASSAY LEVEL mean NUMBER sd NUMBER")
    ["flag", ..] => fail line.error("expected: flag ASSAY SAMPLE REASON")
    else =>
      fail line.error("expected control, sample, lot, recalibrate, trial, adopt, target or flag")
  }
}
