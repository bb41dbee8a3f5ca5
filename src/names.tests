// Tries names through each way into the library: files, plans that are built in code, and events.
import random
import unicode
import ./assay { Event, Refusal, Sample }
import ./helpers { high, lab_after, low, new_lab, story_log }
import ./lab { Lab, RepeatedAssay, UnknownAssay }
import ./lines { LineError }
import ./log_file
import ./plan { Level, Plan }
import ./plan_file
import ./report
import ./rules { Amount, Rule, Target }

const in_parts = "Re\u{301}my"
const whole = "R\u{e9}my"

fn spelled() -> Str { each(in_parts, whole) }

test "a sample that a log measured is flagged and rerun by events, however it's spelled" {
  var bench = lab_after("good, sample {spelled()} 5.4")
  for event in [Event.flag(spelled(), "clot"), Event.sample(spelled(), "6.1"), low(), high()] {
    bench.record("glucose", event)
  }

  expect report.render(bench) == "glucose: trusted\n  Released\n    {whole}  6.1\n"
  expect bench.assays["glucose"].sample(spelled())
    == Sample { name: whole, value: "6.1", standing: :released }
}

test "a sample that an event measured is flagged and rerun by a log, however it's spelled" {
  var bench = new_lab()
  for event in [low(), high(), Event.sample(spelled(), "5.4")] { bench.record("glucose", event) }
  log_file.replay(edit bench, story_log("flag {spelled()} clot, sample {spelled()} 6.1, good"))
  expect report.render(bench) == "glucose: trusted\n  Released\n    {whole}  6.1\n"
}

const unit = Target { mean: 0, sd: 1 }

fn built_plan(name: Str, levels: [Text]) -> Plan {
  rule = Rule { name: "7T", severity: :reject, pattern: :trend(7) }
  Plan.new(name, levels.map(level => Level { name: level, target: unit }), [rule])
}

test "an assay and a level take an event, however they and the plan spell their names" {
  (name, level) = (spelled(), spelled())
  read = plan_file.parse("assay {name}\nlevel {level} mean 0 sd 1\nreject 7T")[0]
  var bench = Lab.new([each(read, built_plan(name, [level]))])
  bench.record(spelled(), :control(spelled(), 0))
  expect report.render(bench) == "{whole}: trusted\n"
  expect bench.assays[whole].target(spelled()) == unit
}

test "two spellings don't make two levels or two assays" {
  expect built_plan("a", [whole, in_parts]) fails :repeated_level(_)
  expect Lab.new([built_plan(whole, ["x"]), built_plan(in_parts, ["x"])]) fails RepeatedAssay { .. }
}

test "case, spaces and the accent itself still tell samples apart" {
  var bench = lab_after("good, sample {whole} 5.4")
  bench.record("glucose", :sample(each("re\u{301}my", "{in_parts} ", "Remy", "Re\u{300}my"), "1"))
  expect bench.assays["glucose"].lists().waiting.size == 2
}

test "an event's value and reason keep their own spelling" {
  var bench = lab_after("good")
  bench.record("glucose", :sample("S1", in_parts))
  bench.record("glucose", :flag("S1", in_parts))
  expect bench.assays["glucose"].sample("S1")
    == Sample { name: "S1", value: in_parts, standing: :rerun(:flagged(in_parts)) }
}

test "an event respells a sample's name, and nothing else" {
  var bench = lab_after("good")
  bench.record("glucose", :sample(in_parts, "cafe\u{301}"))
  bench.record("glucose", :flag(in_parts, "he\u{301}molyse"))
  expect bench.assays["glucose"].lists().rerun
    == [Sample { name: whole, value: "cafe\u{301}", standing: :rerun(:flagged("he\u{301}molyse")) }]

  bench.record("glucose", :lot_change(in_parts))
  expect bench.assays["glucose"].lot == in_parts
  expect bench.record("glucose", :lot_change("R\u{c9}MY")) fails Refusal(:same_lot(_))
}

// Ways to type the same three names. The first way is the one that's kept.
const spellings: List<List<Text>> = [
  ["\u{e9}", "e\u{301}", "e\u{341}"],
  ["\u{1ec7}", "e\u{323}\u{302}", "e\u{302}\u{323}", "\u{ea}\u{323}", "\u{1eb9}\u{302}"],
  ["\u{d55c}", "\u{d558}\u{11ab}", "\u{1112}\u{1161}\u{11ab}"],
]

fn any_spelling(edit rng: random.Rng, name: Size) -> Text {
  spellings[name][rng.below(spellings[name].size)]
}

type Kind = good | failure | measure | flag | recalibrate | trials | adopt | supply

// The events of this kind that name this level or sample, each with its line in a log.
fn entries(kind: Kind, assay_name: Str, name: Str) -> List<(Event, Text)> {
  both = "{assay_name} {name}"
  match kind {
    :good => [(:control(name, 0), "control {both} 0")]
    :failure => [(:control(name, 9), "control {both} 9")]
    :measure => [(:sample(name, "1"), "sample {both} 1")]
    :flag => [(:flag(name, "clot"), "flag {both} clot")]
    :recalibrate => [(:recalibration, "recalibrate {assay_name}")]
    :trials => List.filled_by(
      20,
      at => (Event.trial(name, "M", Amount(at - 10)), "trial {both} M {at - 10}"),
    )
    :adopt => [(:adoption(name, "M"), "adopt {both} M")]
    :supply => [(:supplied_target(name, unit), "target {both} mean 0 sd 1")]
  }
}

fn problem_with_line(edit bench: Lab, line: Str) -> Text? {
  log_file.replay(edit bench, "{line}\n") catch error { return error.message }
  none
}

fn problem_with_event(edit bench: Lab, assay_name: Str, event: Event) -> Text? {
  bench.record(assay_name, event) catch error { return "{error}" }
  none
}

test "any mix of spellings, lines and events does just what a log in one spelling does" (
  kinds: List<Kind>,
  seed: u64,
) {
  var rng = random.new(seed)
  kept = spellings.map(ways => ways[0])
  levels = kept[..2].map(level => "level {level} mean 0 sd 1\n")
  read = plan_file.parse("assay {kept[2]}\n{levels.join("")}reject 1-3s")[0]
  typed_levels = [0, 1].map(name => Level { name: any_spelling(edit rng, name), target: unit })
  built = Plan.new(any_spelling(edit rng, 2), typed_levels, read.rules)
  expect built == read

  var plain = Lab.new([read]), mixed = Lab.new([built])
  for kind in kinds {
    // A good round has both levels. The third name is no level's, so it's sometimes refused.
    chosen: List<Int> = if kind == :good { [0, 1] } else { [rng.below(3)] }
    for name in chosen {
      assay_name = any_spelling(edit rng, 2)
      plain_entries = entries(kind, kept[2], kept[name])
      for at, (event, line) in entries(kind, assay_name, any_spelling(edit rng, name)) {
        problem = if rng.below(3) == 0 {
          problem_with_line(edit mixed, line)
        } else {
          problem_with_event(edit mixed, assay_name, event)
        }

        expect problem == problem_with_line(edit plain, plain_entries[at].1)
      }
    }

    expect report.render(mixed) == report.render(plain)
    (one, other) = (mixed.assays[kept[2]], plain.assays[kept[2]])
    for ways in spellings {
      for way in ways {
        expect one.sample(way) == other.sample(ways[0]) and one.target(way) == other.target(ways[0])
      }
    }
  }
}

test "every character that has parts names the same sample in a log and in an event" {
  var bench = lab_after("good")
  for code in 0..=0x10ffff {
    char = Char.of(u32(code)) else continue
    (joined, parts) = ("{code}-{char}", "{code}-{unicode.nfd("{char}")}")
    if parts == joined or char.is_space() { continue }

    log_file.replay(edit bench, "sample glucose {joined} 1\n")
    expect bench.record("glucose", :sample(parts, "2")) fails Refusal(:already_measured(_))
    bench.record("glucose", :flag(joined, "clot"))
  }

  expect bench.assays["glucose"].lists().waiting.is_empty()
}

test "a failed lot doesn't pass for a new one by a character that shows as nothing" {
  (blank, code) =
    each(("\u{2800}", "2800"), ("\u{fff9}", "FFF9"), ("\u{fffa}", "FFFA"), ("\u{fffb}", "FFFB"))
  expect lab_after("lot X, low 5.8, lot X{blank}, good, S1, good") fails LineError {
    number: 3,
    message: "the line has an invisible character, U+{code}",
  }
}

test "an event can't correct a failure by a lot whose name is blank or hides something" {
  var bench = lab_after("lot X, low 5.8")
  lot = each("", " ", "X\u{200b}", "A\nB")
  expect bench.record("glucose", :lot_change(lot)) fails Refusal
  expect bench.assays["glucose"].lot == "X" and bench.assays["glucose"].timeline.needs_correction
}

test "a sample needs a name, which may have spaces in it" {
  var bench = lab_after("good")
  expect bench.record("glucose", :sample("", "5.4")) fails Refusal
  bench.record("glucose", :sample("Tube 2", "5.4 mmol/L"))
  expect bench.assays["glucose"].lists().waiting
    == [Sample { name: "Tube 2", value: "5.4 mmol/L", standing: :waiting }]
}

// A lot change, a sample and a trial that all have this name.
fn events_named(name: Str) -> List<Event> {
  [:lot_change(name), :sample(name, "1"), :trial("low", name, 5)]
}

test "an event's name may have any character that a log may, but not a line break" {
  start = lab_after("lot X, low 5.8")
  var bench = copy start
  for code in 0..=0x10ffff {
    char = Char.of(u32(code)) else continue

    // One in a hundred is enough of those that are plainly visible, or not yet assigned.
    is_odd = char.is_unsafe_to_print()
      or char.is_space()
      or unicode.is_default_ignorable(char)
      or unicode.display_width("{char}") == 0
      or code is 0..=0xff | 0x2800..=0x28ff | 0xfff0..=0xffff
    if not is_odd and code % 100 != 0 { continue }

    is_refused = char == '\n'
      or problem_with_line(edit bench, "recalibrate glucose {code}{char}x")
        != "expected: recalibrate ASSAY"
    for event in events_named("{code}{char}x") {
      expect (problem_with_event(edit bench, "glucose", event) is not none) == is_refused
    }

    if not is_refused and not char.is_space() { continue }

    var untouched = copy start
    for name in ["{char}", "{char} {char}"] {
      for event in events_named(name) { expect untouched.record("glucose", event) fails Refusal }
    }

    expect report.render(untouched) == report.render(start)
  }
}

test "a refusal says what's wrong with the name, in any event that has one" {
  (name, message) = each(
    (" \t\u{a0}", "a name can't be empty or only spaces"),
    ("A\nB", "the name has a character that can't be printed, U+000A"),
    ("X\u{2800}", "the name has an invisible character, U+2800"),
  )
  var bench = lab_after("good")
  for event in events_named(name) + [Event.flag(name, "clot"), Event.adoption("low", name)] {
    expect problem_with_event(edit bench, "glucose", event) == message
  }
}

test "an event is refused for its assay first, then for a name, and then for its level" {
  var bench = lab_after("good")
  expect bench.record("urea", :sample("", "5.4")) fails UnknownAssay { name: "urea" }
  expect bench.record("glucose", :trial("mid", "", 5)) fails Refusal(:illegible_name(:blank))
  expect bench.record("glucose", :adoption("mid", " ")) fails Refusal(:illegible_name(:blank))
  expect bench.record("glucose", :adoption("mid", "M")) fails Refusal(:unknown_level("mid"))
}

test "plain text needs none of the checks that it skips" {
  for code in 0..=0x10ffff {
    char = Char.of(u32(code)) else continue
    if is_plain("{char}") { expect not is_unprintable(char) and not is_invisible(char) }
  }
}
