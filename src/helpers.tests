// What the tests of several modules share: a plan and its events, ways to get a lab that has
// recorded something, and ways to read one back. They use the library as its callers do.
import standing { Amount, Assay, Event, Lab, Standing, Step }

pub fn low(value: Amount = 5) -> Event { :control("low", value) }
pub fn high(value: Amount = 15) -> Event { :control("high", value) }
pub fn sample(name: Str, value: Str = "1") -> Event { :sample(name, value) }

pub const pass_low: Step = :pass_control("low")
pub const pass_high: Step = :pass_control("high")

pub fn flagged(reason: Str) -> Standing { :rerun(:flagged(reason)) }

// The plan that stories and events are told against, unless a test gives another.
pub const story_plan = """
  assay glucose
    level low   mean 5.0   sd 0.2
    level high  mean 15.0  sd 0.5
    warn 1-2s
    reject 1-3s 2-2s R-4s 4-1s 10x
  """

pub fn new_lab(plan_text: Str = story_plan) -> Lab { Lab.new(standing.parse_plans(plan_text)) }

// This ends the log's last line.
pub fn lab_after_log(plan_text: Str, log: Str) -> Lab {
  var bench = new_lab(plan_text)
  standing.replay(edit bench, "{log}\n")
  bench
}

pub fn lab_after(story: Str, plan_text: Str = story_plan) -> Lab {
  lab_after_log(plan_text, story_log(story))
}

pub fn assay_after(story: Str) -> Assay { lab_after(story).assays["glucose"] }

// The plan has to have an assay named glucose, which records these events.
pub fn lab_with(events: [Event], plan_text: Str = story_plan) -> Lab {
  var bench = new_lab(plan_text)
  for event in events { bench.record("glucose", event) }
  bench
}

pub fn assay_with(events: [Event], plan_text: Str = story_plan) -> Assay {
  lab_with(events, plan_text).assays["glucose"]
}

pub fn standing_of(glucose: Assay, name: Str) -> Standing? { glucose.sample(name)?.standing }

pub fn needs_correction(glucose: Assay) -> Bool {
  glucose.status() == :stopped and standing.next_steps(glucose).first() == :correct
}

// Each control's verdict, and the rules that it broke.
pub fn judgments(glucose: Assay) -> List<Text> {
  glucose.controls.map(control => {
    broken = control.judgment.broken.map(rule => " {rule.name}")
    "{control.judgment.verdict.name}{broken.join("")}"
  })
}

// The numbers of counted, waiting and lost trials of the first material.
pub fn trial_counts_after(story: Str) -> (Int, Int, Int) {
  counts = assay_after(story).trials()[0]
  (counts.counted, counts.waiting, counts.lost)
}

// Writes out the log for a story, such as "lot A, good, S1, fail". See `log_lines` for its words.
pub fn story_log(story: Str) -> Text {
  var log = ""
  for part in story.split_text(", ") {
    log.add("{log_lines(part) else panic("a story has a part that means nothing")}\n")
  }

  log
}

// The story of twenty trials of low L2, which read these two values in turn.
pub fn twenty_trials(first: Str, second: Str) -> Text {
  List.filled(10, "trial low L2 {first}, trial low L2 {second}").join(", ")
}

// Returns none for a part that means nothing, so that a mistyped one can't pass for a sample.
fn log_lines(part: Str) -> Text? {
  match part.words().list() {
    ["good"] => "control glucose low 5.0\ncontrol glucose high 15.0"
    ["fail"] => "control glucose low 5.8"
    ["warn"] => "control glucose low 5.5"
    ["low" | "mid" | "high", _] => "control glucose {part}"
    ["recalibrate"] => "recalibrate glucose"
    ["twenty"] => story_log(twenty_trials("5.4", "5.6")).trim_end()
    [name] if is_numbered_sample(name) => "sample glucose {name} 5.4"
    [name, value] if is_numbered_sample(name) => "sample glucose {name} {value}"
    ["sample" | "lot" | "trial" | "adopt" | "target" | "flag", _, ..] => {
      (kind, rest) = part.cut(' ')
      "{kind} glucose {try rest}"
    }
    else => none
  }
}

fn is_numbered_sample(word: Str) -> Bool { word.strip_prefix("S")?.to_u64() is not none }

test "a story's sample is S and a number, or else says that it's a sample" {
  expect story_log("S1, S2 9.9, sample A 7")
    == "sample glucose S1 5.4\nsample glucose S2 9.9\nsample glucose A 7\n"
  expect log_lines(each("god", "lwo 5.5", "recalibrate now", "lot", "S", "Sl", "")) is none
}
