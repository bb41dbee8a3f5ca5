// Decides an assay's status, and which of its results may be released. It knows only the order in
// which things happened and the verdict on each control, and nothing of names or values.

pub type Verdict = accepted | warned | rejected

// One thing that happened. A `change` is a recalibration or a new reagent lot.
pub type Mark = control(level: Size, verdict: Verdict) | sample | change

pub type Status = trusted | warned | stopped
pub type RerunReason = measured_while_stopped | control_failed | setup_changed
pub type Standing = released | waiting | rerun(RerunReason)

// A level is unchecked until one of its controls is accepted, and then follows its latest control.
// A failure or a change makes every level unchecked again.
pub type Check = unchecked | warned | accepted(position: Size)

pub type Timeline {
  pub readonly marks: List<Mark> = [],
  pub readonly checks: List<Check>,
  pub readonly needs_correction: Bool = false,

  // The standing of a sample at each position, as far as it's known. Results are always settled
  // oldest first, so this only grows, and those past its end are waiting.
  pub readonly settled: List<Standing> = [],
}

pub fn Timeline.new(level_count: Size) -> Timeline {
  require level_count > 0

  Timeline { checks: List.filled(level_count, Check.unchecked) }
}

pub fn Timeline.status(self) -> Status {
  if @checks.has(:unchecked) { :stopped } else if @checks.has(:warned) { :warned } else { :trusted }
}

pub fn Timeline.standing(self, position: Size) -> Standing { @settled.get(position) else :waiting }

pub fn Timeline.record(edit self, mark: Mark) {
  require if mark is :control(level, _) { level < @checks.size }

  position = @marks.size
  if @status() == :stopped {
    @settled.grow_to(position + 1, :rerun(:measured_while_stopped))
  }

  match mark {
    :sample => {}
    :change => {
      @settled.grow_to(position + 1, :rerun(:setup_changed))
      @checks = List.filled(@checks.size, Check.unchecked)
      @needs_correction = false
    }
    :control(_, :rejected) => {
      @settled.grow_to(position + 1, :rerun(:control_failed))
      @checks = List.filled(@checks.size, Check.unchecked)
      @needs_correction = true
    }
    :control(level, :warned) => if @checks[level] != :unchecked { @checks[level] = :warned }
    :control(level, :accepted) => if not @needs_correction {
      @checks[level] = :accepted(position)
      @settled.grow_to(confirmed_until(@checks), :released)
    }
  }

  @marks.push(mark)
}

// Returns the position of the oldest among each level's latest controls, if all of those were
// accepted. Otherwise they confirm nothing, and it returns 0.
fn confirmed_until(checks: [Check]) -> Size {
  var oldest: Size = 0
  for level, check in checks {
    :accepted(position) = check else return 0
    if level == 0 or position < oldest { oldest = position }
  }

  oldest
}
