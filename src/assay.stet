// One assay's record: its controls, its reagent lot and its samples.
import ./chart { Chart, Judgment }
import ./plan { Plan }
import ./rules { Amount, Reading }
import ./timeline { Standing, Status, Timeline }

// A sample's value is only passed on, so it can be any text, such as "5.40", "<0.1" or "positive".
pub type Event =
  | control(level: Text, value: Amount)
  | sample(name: Text, value: Text)
  | lot_change(lot: Text)
  | recalibration

pub type Refusal = unknown_level(Text) | same_lot(Text) | already_measured(Text)

pub Refusal is Shown {
  fn text(self) -> Text {
    match self {
      :unknown_level(level) => "the assay has no control level named {level}"
      :same_lot(lot) => "lot {lot} is already in use"
      :already_measured(name) =>
        "sample {name} isn't due for a rerun, so a second measurement needs a name of its own"
    }
  }
}

pub data Control { level: Text, reading: Reading, judgment: Judgment }

// A sample's latest measurement, and its position on the timeline.
pub data Measurement { value: Text, position: Size }

pub data Sample { name: Text, value: Text, standing: Standing }

// Each list is in the order in which its samples were first measured.
pub data Lists { released: List<Sample>, waiting: List<Sample>, rerun: List<Sample> }

pub type Assay {
  pub readonly plan: Plan,
  pub readonly lot: Text? = none,
  pub readonly controls: List<Control> = [],
  pub readonly measurements: Map<Text, Measurement> = Map(),
  pub readonly timeline: Timeline,
  pub readonly chart: Chart,
}
  claim @timeline.checks.size == @plan.levels.size and @chart.by_level.size == @plan.levels.size

pub fn Assay.new(take assay_plan: Plan) -> Assay {
  level_count = assay_plan.levels.size
  Assay { plan: assay_plan, timeline: Timeline.new(level_count), chart: Chart.new(level_count) }
}

pub fn Assay.status(self) -> Status { @timeline.status() }

// Returns none if the sample hasn't been measured.
pub fn Assay.sample(self, name: Str) -> Sample? { @describe(name, try @measurements.get(name)) }

fn Assay.describe(self, name: Str, measurement: Measurement) -> Sample {
  Sample { name, value: measurement.value, standing: @timeline.standing(measurement.position) }
}

pub fn Assay.lists(self) -> Lists {
  samples = @measurements.map((name, measurement) => @describe(name, measurement))
  Lists {
    released: samples.filter(sample => sample.standing is :released),
    waiting: samples.filter(sample => sample.standing is :waiting),
    rerun: samples.filter(sample => sample.standing is :rerun(_)),
  }
}

// Records the next thing that happened.
pub fn Assay.record(edit self, event: Event) fails Refusal {
  match event {
    :control(level, value) => @measure_control(level, value)
    :sample(name, value) => @measure_sample(name, value)
    :lot_change(lot) => {
      // Otherwise naming the lot again would pass for correcting a failure.
      if @lot == lot { fail :same_lot(lot) }
      @lot = lot
      @change_setup()
    }
    :recalibration => @change_setup()
  }
}

fn Assay.measure_control(edit self, name: Str, value: Amount) fails Refusal {
  level = @plan.levels.find_where(known => known.name == name) else fail :unknown_level(name)
  reading = Reading { value, target: @plan.levels[level].target }
  judgment = @chart.add(level, reading, @plan.rules)
  @timeline.record(:control(level, judgment.verdict))
  @controls.push(Control { level: name, reading, judgment })
}

fn Assay.measure_sample(edit self, name: Str, value: Str) fails Refusal {
  // Otherwise a mistyped name would silently replace another sample's good result.
  if @sample(name) is some(earlier) and earlier.standing is not :rerun(_) {
    fail :already_measured(name)
  }

  @measurements[name] = Measurement { value, position: @timeline.marks.size }
  @timeline.record(:sample)
}

fn Assay.change_setup(edit self) {
  // Only a correction starts a new chart. If every change did, a lab that recalibrates each morning
  // would never see a long run on one side.
  if @timeline.needs_correction { @chart = Chart.new(@plan.levels.size) }
  @timeline.record(:change)
}
