// A story has a letter for each mark, on an assay with a low and a high level.
table mark_for(letter: u8) -> Mark {
  'l'  => :control(0, :accepted)
  'h'  => :control(1, :accepted)
  'w'  => :control(0, :warned)
  'X'  => :control(0, :rejected)
  '|'  => :recalibration
  else => :sample
}

fn replay(story: Str) -> Timeline {
  var timeline = Timeline.new(2)
  for letter in story.bytes { timeline.record(mark_for(letter)) }
  timeline
}

fn standings(story: Str) -> List<Standing> {
  timeline = replay(story)
  var found = List<Standing>()
  for position, mark in timeline.marks {
    if mark == :sample { found.push(timeline.standing(position)) }
  }

  found
}

test "an assay is stopped until every level is accepted" {
  expect replay(each("", "l", "ll", "wh")).status() == :stopped
  expect replay(each("lh", "hl", "whl")).status() == :trusted
}

test "a result needs every level before it" {
  expect standings(each("slh", "lshlh", "whslh")) == [:rerun(:measured_while_stopped)]
}

test "a result needs every level after it" {
  expect standings(each("lhs", "lhsl", "lhshh")) == [:waiting]
  expect standings("lhslh") == [:released]
  expect standings("lhslsh") == [:released, :waiting]
}

test "a warning holds results until its own level is accepted" {
  held = each("lhswh", "lhslwh", "lhwshh")
  expect replay(held).status() == :warned
  expect standings(held) == [:waiting]
  expect replay(held + "l").status() == :trusted
  expect standings(held + "l") == [:released]
}

test "a failure makes the waiting results suspect, and leaves the released ones" {
  expect standings("lhslhshX") == [:released, :rerun(:control_failed)]
}

test "repeating a failed control changes nothing" {
  expect replay("lhsXlhlh").status() == :stopped
  expect standings("lhsXlhslh") == [:rerun(:control_failed), :rerun(:measured_while_stopped)]
}

test "an assay resumes after a correction and then every level" {
  expect replay(each("lhX|", "lhXlh|", "lhXl|h", "lhX|Xlh")).status() == :stopped
  expect standings("lhsX|lhslh") == [:rerun(:control_failed), :released]
}

test "controls don't vouch for results across a change" {
  expect standings(each("lhs|lh", "lhsl|h")) == [:rerun(:setup_changed)]
  expect standings("lh|slh") == [:rerun(:measured_while_stopped)]
}
