// One assay's record: its controls, its reagent lot and its samples.
import ./chart { Chart, Judgment }
import ./plan { Plan }
import ./rules { Amount, Reading }
import ./timeline { Status, Timeline }

pub type Event = control(level: Text, value: Amount) | lot_change(lot: Text) | recalibration

pub type Refusal = unknown_level(Text) | same_lot(Text)

pub Refusal is Shown {
  fn text(self) -> Text {
    match self {
      :unknown_level(level) => "the assay has no control level named {level}"
      :same_lot(lot) => "lot {lot} is already in use"
    }
  }
}

pub data Control { level: Text, reading: Reading, judgment: Judgment }

pub type Assay {
  pub readonly plan: Plan,
  pub readonly lot: Text? = none,
  pub readonly controls: List<Control> = [],
  pub readonly timeline: Timeline,
  pub readonly chart: Chart,
}
  claim @timeline.checks.size == @plan.levels.size and @chart.by_level.size == @plan.levels.size

pub fn Assay.new(take assay_plan: Plan) -> Assay {
  level_count = assay_plan.levels.size
  Assay { plan: assay_plan, timeline: Timeline.new(level_count), chart: Chart.new(level_count) }
}

pub fn Assay.status(self) -> Status { @timeline.status() }

// Records the next thing that happened.
pub fn Assay.record(edit self, event: Event) fails Refusal {
  match event {
    :control(level, value) => @measure_control(level, value)
    :lot_change(lot) => {
      // Otherwise naming the lot again would pass for correcting a failure.
      if @lot == lot { fail :same_lot(lot) }
      @lot = lot
      @change_setup()
    }
    :recalibration => @change_setup()
  }
}

fn Assay.measure_control(edit self, name: Str, value: Amount) fails Refusal {
  level = @plan.levels.find_where(known => known.name == name) else fail :unknown_level(name)
  reading = Reading { value, target: @plan.levels[level].target }
  judgment = @chart.add(level, reading, @plan.rules)
  @timeline.record(:control(level, judgment.verdict))
  @controls.push(Control { level: name, reading, judgment })
}

fn Assay.change_setup(edit self) {
  // Only a correction starts a new chart. If every change did, a lab that recalibrates each morning
  // would never see a long run on one side.
  if @timeline.needs_correction { @chart = Chart.new(@plan.levels.size) }
  @timeline.record(:change)
}
