// What the tests of several modules share: a plan, its events, and ways to get a lab that has
// recorded something. They use the library as its callers do.
import standing { Amount, Assay, Event, Lab }

pub fn low(value: Amount = 5) -> Event { :control("low", value) }
pub fn high(value: Amount = 15) -> Event { :control("high", value) }
pub fn sample(name: Str, value: Str = "1") -> Event { :sample(name, value) }

// The plan that stories and events are told against, unless a test gives another.
pub const story_plan = """
  assay glucose
    level low   mean 5.0   sd 0.2
    level high  mean 15.0  sd 0.5
    warn 1-2s
    reject 1-3s 2-2s R-4s 4-1s 10x
  """

pub fn new_lab(plan_text: Str = story_plan) -> Lab { Lab.new(standing.parse_plans(plan_text)) }

// This ends the log's last line.
pub fn lab_after_log(plan_text: Str, log: Str) -> Lab {
  var bench = new_lab(plan_text)
  standing.replay(edit bench, "{log}\n")
  bench
}

pub fn lab_after(story: Str, plan_text: Str = story_plan) -> Lab {
  lab_after_log(plan_text, story_log(story))
}

// The plan has to have an assay named glucose, which records these events.
pub fn lab_with(events: [Event], plan_text: Str = story_plan) -> Lab {
  var bench = new_lab(plan_text)
  for event in events { bench.record("glucose", event) }
  bench
}

pub fn assay_with(events: [Event], plan_text: Str = story_plan) -> Assay {
  lab_with(events, plan_text).assays["glucose"]
}

// Writes out the log for a story, such as "lot A, good, S1, fail".
pub fn story_log(story: Str) -> Text {
  story.split_text(", ").map(part => "{log_lines(part)}\n").join("")
}

// The story of twenty trials of low L2, which read these two values in turn.
pub fn twenty_trials(first: Str, second: Str) -> Text {
  List.filled(10, "trial low L2 {first}, trial low L2 {second}").join(", ")
}

fn log_lines(part: Str) -> Text {
  match part.words().list() {
    ["good"] => "control glucose low 5.0\ncontrol glucose high 15.0"
    ["fail"] => "control glucose low 5.8"
    ["warn"] => "control glucose low 5.5"
    ["recalibrate"] => "recalibrate glucose"
    ["lot", lot] => "lot glucose {lot}"
    ["low" | "mid" | "high", _] => "control glucose {part}"
    ["twenty"] => story_log(twenty_trials("5.4", "5.6")).trim_end()
    ["trial" | "adopt" | "target" | "flag", ..] => {
      (kind, rest) = part.cut(' ')
      "{kind} glucose {rest else ""}"
    }
    [_, _] => "sample glucose {part}"
    else => "sample glucose {part} 5.4"
  }
}
