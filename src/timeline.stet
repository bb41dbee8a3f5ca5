// Decides an assay's status, and which of its results may be released. It knows only the order in
// which things happened, the verdict on each control and which lots are the same.

pub type Verdict = accepted | warned | rejected

// One thing that happened. Two reagent lots are the same if their keys are equal.
pub type Mark =
  | control(level: Size, verdict: Verdict)
  | sample_or_trial  // A trial gets the outcome that a sample would have in its place.
  | recalibration
  | lot_change(key: Text)
  | supplied_target

pub type Status = trusted | warned | stopped

// Why the controls can't vouch for a result.
pub type Doubt = measured_while_stopped | control_failed | setup_changed | target_supplied

// What the controls say of a result at some position.
pub type Outcome = released | waiting | suspect(Doubt)

// What a level's latest control showed. A failure or a change makes every level unchecked again,
// and they stay so while the assay needs a correction.
pub type Check =
  | unchecked
  | warned(has_passed: Bool)  // It has passed if an earlier control was accepted.
  | accepted(position: Size)

// One of the level's controls has been accepted since it was unchecked.
fn Check.has_passed(self) -> Bool { self is :accepted(_) | :warned(true) }

pub type Timeline {
  pub readonly marks: List<Mark> = [],
  pub readonly checks: List<Check>,
  pub readonly lot: Text? = none,  // The key of the last one named.

  // The lot in use has failed since the last recalibration.
  pub readonly needs_correction: Bool = false,

  // The lots that have failed since then. The one in use is only added when the lot changes.
  failed_lots: Set<Text> = Set(),

  // A control has failed since the last correction. Going back to a failed lot doesn't set this.
  pub readonly has_new_failure: Bool = false,

  // The outcome of a result at each position, as far as it's known. Results are always settled
  // oldest first, so this only grows, and those past its end are waiting.
  pub readonly settled: List<Outcome> = [],
}
  claim @checks.size > 0 and @settled.size <= @marks.size

  // A released result has an accepted control of every level before it and after it.
  claim every position, outcome in @settled {
    if outcome == :released {
      every level in 0..@checks.size {
        is_accepted_before(@marks, level, position) and is_accepted_after(@marks, level, position)
      }
    }
  }

  // No result is released from a lot that had failed, unless the assay was recalibrated in between.
  claim every position, outcome in @settled {
    if outcome == :released { not follows_failure_on_its_lot(@marks, position) }
  }

  // A failure stands against its lot until a recalibration. While that lot is in use, every level
  // stays unchecked.
  claim @lot == last_lot(@marks)
  claim @needs_correction == is_on_failed_lot(@marks)
  claim every key: Text {
    has_failed(@marks, key) == (@failed_lots.has(key) or (@needs_correction and @lot == key))
  }
  claim if @needs_correction {
    every check in @checks { check == :unchecked }
  }

  claim @has_new_failure == has_uncorrected_failure(@marks)

  // A waiting result already has its controls before it, and nothing has interrupted it since.
  claim not @settled.has(:waiting)
  claim if @checks.any(check => not check.has_passed()) { @settled.size == @marks.size }
  claim every position in @settled.size..@marks.size {
    not interrupts(@marks[position])
      and every level in 0..@checks.size { is_accepted_before(@marks, level, position) }
  }
  claim every position in @settled.size..@marks.size {
    not follows_failure_on_its_lot(@marks, position)
  }

  // The checks agree with what happened.
  claim every level, check in @checks {
    check.has_passed() == (not @needs_correction and is_accepted_before(@marks, level, @marks.size))
  }
  claim every level, check in @checks {
    if check is :accepted(at) { at < @marks.size and accepts(@marks[at], level) }
  }
  claim every level, check in @checks {
    match check {
      :unchecked => true
      :warned(_) => latest_if_accepted(@marks, level) is none
      :accepted(at) => latest_if_accepted(@marks, level) == at
    }
  }

  claim every level, check in @checks {
    (check is :warned(_)) == (not @needs_correction and is_under_warning(@marks, level))
  }

  // Nothing is left waiting once it's confirmed.
  claim not is_confirmed(@marks, @checks.size, @settled.size)

spec fn accepts(mark: Mark, level: Int) -> Bool {
  mark is :control(measured, :accepted) and measured == level
}

spec fn is_change(mark: Mark) -> Bool { mark is :recalibration | :lot_change(_) | :supplied_target }

spec fn interrupts(mark: Mark) -> Bool { is_change(mark) or mark is :control(_, :rejected) }

spec fn last_lot(marks: [Mark]) -> Text? {
  last = marks.last() else return none
  if last is :lot_change(lot) { lot } else { last_lot(marks[..marks.size - 1]) }
}

spec fn first_lot(marks: [Mark]) -> Text? {
  last = marks.last() else return none
  if first_lot(marks[..marks.size - 1]) is some(earlier) { return earlier }
  if last is :lot_change(lot) { lot } else { none }
}

// The lot that was in use at this position. The first to be named was in use from the start.
spec fn lot_at(marks: [Mark], position: Int) -> Text? {
  last_lot(marks[..position.clamp(0, marks.size)]) else first_lot(marks)
}

// A control has failed on this lot since the last recalibration.
spec fn has_failed(marks: [Mark], lot: Text?) -> Bool {
  any failure in 0..marks.size {
    marks[failure] is :control(_, :rejected)
      and lot_at(marks, failure) == lot
      and every later in failure..marks.size { marks[later] != :recalibration }
  }
}

spec fn is_on_failed_lot(marks: [Mark]) -> Bool { has_failed(marks, last_lot(marks)) }

// A control failed earlier on the same lot, and the assay wasn't recalibrated in between.
pub spec fn follows_failure_on_its_lot(marks: [Mark], position: Int) -> Bool {
  position <= marks.size and any failure in 0..position {
    marks[failure] is :control(_, :rejected)
      and lot_at(marks, failure) == lot_at(marks, position)
      and every between in failure..position { marks[between] != :recalibration }
  }
}

pub spec fn is_accepted_before(marks: [Mark], level: Int, position: Int) -> Bool {
  position <= marks.size and any at in 0..position {
    accepts(marks[at], level) and every between in at..position { not interrupts(marks[between]) }
  }
}

pub spec fn is_accepted_after(marks: [Mark], level: Int, position: Int) -> Bool {
  position >= 0 and any at in position + 1..marks.size {
    accepts(marks[at], level) and every between in position..at { not interrupts(marks[between]) }
  }
}

// The position of the level's latest control, or none if it has none or that one wasn't accepted.
spec fn latest_if_accepted(marks: [Mark], level: Int) -> Int? {
  claim if result is some(at) { 0 <= at < marks.size }

  last = marks.last() else return none
  if last is :control(measured, verdict) and measured == level {
    return if verdict == :accepted { marks.size - 1 } else { none }
  }

  latest_if_accepted(marks[..marks.size - 1], level)
}

// The level's latest control drew a warning, and there's been no failure or change since.
pub spec fn is_under_warning(marks: [Mark], level: Int) -> Bool {
  last = marks.last() else return false
  if interrupts(last) { return false }
  if last is :control(measured, verdict) and measured == level { return verdict == :warned }
  is_under_warning(marks[..marks.size - 1], level)
}

// Every level has been measured after this position, and the latest of each was accepted.
spec fn is_confirmed(marks: [Mark], level_count: Int, position: Int) -> Bool {
  every level in 0..level_count {
    latest_if_accepted(marks, level) is some(at) and at > position
  }
}

// An assay's status, worked out from its history alone.
pub spec fn status_after(marks: [Mark], level_count: Int) -> Status {
  has_passed = every level in 0..level_count { is_accepted_before(marks, level, marks.size) }
  if is_on_failed_lot(marks) or not has_passed { return :stopped }

  is_clean = every level in 0..level_count { latest_if_accepted(marks, level) is not none }
  if is_clean { :trusted } else { :warned }
}

// The last mark is a recalibration, or a change to a lot that hasn't failed.
spec fn ends_in_correction(marks: [Mark]) -> Bool {
  match marks.last() {
    some(:recalibration) => true
    some(:lot_change(lot)) => not has_failed(marks, lot)
    else => false
  }
}

spec fn has_uncorrected_failure(marks: [Mark]) -> Bool {
  last = marks.last() else return false
  if last is :control(_, :rejected) { return true }
  not ends_in_correction(marks) and has_uncorrected_failure(marks[..marks.size - 1])
}

pub spec fn control_count(marks: [Mark]) -> Int { marks.count(mark => mark is :control(_, _)) }

// The number of controls before the latest change to correct a new failure, or 0 if none has.
pub spec fn controls_before_correction(marks: [Mark]) -> Int {
  claim 0 <= result <= control_count(marks)

  if marks.is_empty() { return 0 }

  earlier = marks[..marks.size - 1]
  if ends_in_correction(marks) and has_uncorrected_failure(earlier) {
    return control_count(earlier)
  }

  controls_before_correction(earlier)
}

pub fn Timeline.new(level_count: Size) -> Timeline {
  require level_count > 0

  Timeline { checks: List.filled(level_count, Check.unchecked) }
}

pub fn Timeline.status(self) -> Status {
  claim result == status_after(@marks, @checks.size)

  if not @checks.all(check => check.has_passed()) { return :stopped }
  if @checks.any(check => check is :warned(_)) { :warned } else { :trusted }
}

pub fn Timeline.outcome(self, position: Size) -> Outcome { @settled.get(position) else :waiting }

pub fn Timeline.record(edit self, mark: Mark) {
  require if mark is :control(level, _) { level < @checks.size }

  // Nothing that happened is forgotten, and nothing that was settled changes.
  claim @marks == old @marks + [mark] and @checks.size == old @checks.size
  claim @settled.starts_with(old @settled)

  // A result isn't held back once every level's latest control is accepted and comes after it.
  claim if mark is :control(_, :accepted) {
    every waiting in old @settled.size..@marks.size {
      if @checks.all(check => check is :accepted(at) and at > waiting) {
        @outcome(waiting) == :released
      }
    }
  }

  // A result changes no check, and neither it nor a target corrects a failure.
  claim if mark == :sample_or_trial { @checks == old @checks }
  claim if mark is :sample_or_trial | :supplied_target {
    @needs_correction == old @needs_correction
  }

  // Nor does a control.
  claim if mark is :control(_, _) and old @needs_correction { @needs_correction }

  // A new result waits, unless the assay is stopped.
  claim if mark == :sample_or_trial {
    @outcome(old @marks.size)
      == if (old self).status() == :stopped { :suspect(:measured_while_stopped) } else { :waiting }
  }

  // It goes on waiting until there's a failure or a change, or it's confirmed.
  claim every waiting in old @settled.size..old @marks.size {
    @outcome(waiting) == match mark {
      :control(_, :rejected) => :suspect(:control_failed)
      :recalibration | :lot_change(_) => :suspect(:setup_changed)
      :supplied_target => :suspect(:target_supplied)
      else => if is_confirmed(@marks, @checks.size, waiting) { :released } else { :waiting }
    }
  }

  proof earlier_failures_stay(@marks, mark)
  proof failed_lots_after(@marks, mark)

  position = @marks.size
  if @status() == :stopped {
    @settled.grow_to(position + 1, :suspect(:measured_while_stopped))
  }

  match mark {
    :sample_or_trial => {}
    :recalibration | :lot_change(_) => {
      @settled.grow_to(position + 1, :suspect(:setup_changed))
      @checks = List.filled(@checks.size, Check.unchecked)
      if mark is :lot_change(lot) {
        // The first lot to be named may be the one that was in use all along.
        if @needs_correction { @failed_lots.add(@lot else lot) }
        @lot = lot
        @needs_correction = @failed_lots.has(lot)
      } else {
        @failed_lots = Set()
        @needs_correction = false
      }

      if not @needs_correction { @has_new_failure = false }
    }
    :supplied_target => {
      @settled.grow_to(position + 1, :suspect(:target_supplied))
      @checks = List.filled(@checks.size, Check.unchecked)
    }
    :control(_, :rejected) => {
      @settled.grow_to(position + 1, :suspect(:control_failed))
      @checks = List.filled(@checks.size, Check.unchecked)
      @needs_correction = true
      @has_new_failure = true
    }
    :control(level, :warned) => if not @needs_correction {
      @checks[level] = :warned(@checks[level].has_passed())
    }
    :control(level, :accepted) => if not @needs_correction {
      @checks[level] = :accepted(position)
      @settled.grow_to(confirmed_until(@checks), :released)
    }
  }

  @marks.push(mark)
}

// Returns the position of the oldest among each level's latest controls, if all of those were
// accepted. Otherwise they confirm nothing, and it returns 0.
fn confirmed_until(checks: [Check]) -> Size {
  claim result == 0 or checks.all(check => check is :accepted(at) and at >= result)
  claim if checks.size > 0 and checks.all(check => check is :accepted(_)) {
    checks.has(:accepted(result))
  }

  var oldest: Size = 0
  for level, check in checks {
    :accepted(position) = check else return 0
    if level == 0 or position < oldest { oldest = position }
  }

  oldest
}

// A new mark changes no earlier position's lot, except by naming the first.
proof fn lots_stay(marks: [Mark], mark: Mark) {
  claim (last_lot(marks) is none) == (first_lot(marks) is none)
  claim every position in 0..=marks.size {
    if first_lot(marks) is none {
      lot_at(marks, position) is none
        and lot_at(marks + [mark], position) == last_lot(marks + [mark])
    } else {
      lot_at(marks, position) is not none
        and lot_at(marks + [mark], position) == lot_at(marks, position)
    }
  }

  if marks.last() is some(last) { lots_stay(marks[..marks.size - 1], last) }
}

// So a result that was clear of failures stays clear, even when the first lot is named after it.
proof fn earlier_failures_stay(marks: [Mark], mark: Mark) {
  claim follows_failure_on_its_lot(marks, marks.size) == is_on_failed_lot(marks)
  claim every position in 0..=marks.size {
    follows_failure_on_its_lot(marks + [mark], position)
      == follows_failure_on_its_lot(marks, position)
  }

  lots_stay(marks, mark)
}

// How each kind of mark changes which lots have failed.
proof fn failed_lots_after(marks: [Mark], mark: Mark) {
  claim every lot: Text? {
    has_failed(marks + [mark], lot) == match mark {
      :recalibration => false
      :control(_, :rejected) => has_failed(marks, lot) or lot == last_lot(marks)
      :lot_change(named) if last_lot(marks) is none => is_on_failed_lot(marks) and lot == named
      else => has_failed(marks, lot)
    }
  }

  lots_stay(marks, mark)
}
