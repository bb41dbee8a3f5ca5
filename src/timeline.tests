// A story has a letter for each mark, on an assay with a low and a high level.
table mark_for(letter: u8) -> Mark {
  'l'  => :control(0, :accepted)
  'h'  => :control(1, :accepted)
  'w'  => :control(0, :warned)
  'X'  => :control(0, :rejected)
  '|'  => :recalibration
  else => :sample_or_trial
}

fn timeline_after(story: Str) -> Timeline {
  var timeline = Timeline.new(2)
  for letter in story.bytes { timeline.record(mark_for(letter)) }
  timeline
}

fn outcomes(story: Str) -> List<Outcome> {
  timeline = timeline_after(story)
  var found = List<Outcome>()
  for position, mark in timeline.marks {
    if mark == :sample_or_trial { found.push(timeline.outcome(position)) }
  }

  found
}

test "an assay is stopped until every level is accepted" {
  expect timeline_after(each("", "l", "ll", "wh")).status() == :stopped
  expect timeline_after(each("lh", "hl", "whl")).status() == :trusted
}

test "a result needs every level before it" {
  expect outcomes(each("slh", "lshlh", "whslh")) == [:suspect(:measured_while_stopped)]
}

test "a result needs every level after it" {
  expect outcomes(each("lhs", "lhsl", "lhshh")) == [:waiting]
  expect outcomes("lhslh") == [:released]
  expect outcomes("lhslsh") == [:released, :waiting]
}

test "a warning holds results until its own level is accepted" {
  held = each("lhswh", "lhslwh", "lhwshh")
  expect timeline_after(held).status() == :warned
  expect outcomes(held) == [:waiting]
  expect timeline_after(held + "l").status() == :trusted
  expect outcomes(held + "l") == [:released]
}

test "a failure makes the waiting results suspect, and leaves the released ones" {
  expect outcomes("lhslhshX") == [:released, :suspect(:control_failed)]
}

test "repeating a failed control changes nothing" {
  expect timeline_after("lhsXlhlh").status() == :stopped
  expect outcomes("lhsXlhslh") == [:suspect(:control_failed), :suspect(:measured_while_stopped)]
}

test "an assay resumes after a correction and then every level" {
  expect timeline_after(each("lhX|", "lhXlh|", "lhXl|h", "lhX|Xlh")).status() == :stopped
  expect outcomes("lhsX|lhslh") == [:suspect(:control_failed), :released]
}

test "controls don't vouch for results across a change" {
  expect outcomes(each("lhs|lh", "lhsl|h")) == [:suspect(:setup_changed)]
  expect outcomes("lh|slh") == [:suspect(:measured_while_stopped)]
}
