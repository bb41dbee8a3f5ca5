// A two-level assay and its events, for the tests of several modules.
import ./assay { Assay, Event }
import ./plan_file
import ./rules

pub fn low(value: rules.Amount = 5) -> Event { :control("low", value) }
pub fn high(value: rules.Amount = 15) -> Event { :control("high", value) }
pub fn sample(name: Str, value: Str = "1") -> Event { :sample(name, value) }

pub fn replay(events: [Event]) -> Assay {
  plans = plan_file.parse("""
    assay glucose
    level low mean 5 sd 0.2
    level high mean 15 sd 0.5
    warn 1-2s
    reject 1-3s 2-2s R-4s 4x
    """)
  var glucose = Assay.new(plans[0])
  for event in events { glucose.record(event) }
  glucose
}

// The plan that stories are told against.
pub const story_plan = """
  assay glucose
    level low   mean 5.0   sd 0.2
    level high  mean 15.0  sd 0.5
    warn 1-2s
    reject 1-3s 2-2s R-4s 4-1s 10x
  """

// Writes out the log for a story, such as "lot A, good, S1, fail".
pub fn story_log(story: Str) -> Text {
  story.split_text(", ").map(part => "{log_lines(part)}\n").join("")
}

// The story of twenty trials of low L2, which read these two values in turn.
pub fn twenty_trials(first: Str, second: Str) -> Text {
  List.filled(10, "trial low L2 {first}, trial low L2 {second}").join(", ")
}

fn log_lines(part: Str) -> Text {
  match part.words().list() {
    ["good"] => "control glucose low 5.0\ncontrol glucose high 15.0"
    ["fail"] => "control glucose low 5.8"
    ["warn"] => "control glucose low 5.5"
    ["recalibrate"] => "recalibrate glucose"
    ["lot", lot] => "lot glucose {lot}"
    ["low" | "mid" | "high", _] => "control glucose {part}"
    ["twenty"] => story_log(twenty_trials("5.4", "5.6")).trim_end()
    ["trial" | "adopt" | "target" | "flag", ..] => {
      (kind, rest) = part.cut(' ')
      "{kind} glucose {rest else ""}"
    }
    [_, _] => "sample glucose {part}"
    else => "sample glucose {part} 5.4"
  }
}
