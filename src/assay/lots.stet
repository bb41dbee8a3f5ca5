// An assay's lot changes and recalibrations, which are the only things that can correct a failure.
part of assay

fn Assay.change_lot(edit self, lot: Str) fails Refusal {
  claim succeeds == (old self).can_change_lot(lot)
  claim if succeeds { @has_changed_lot(old self, lot) }
  claim if old @timeline.needs_correction and old @lot is none { @timeline.needs_correction }

  check_legible(lot)

  // Otherwise naming the lot again would pass for correcting a failure.
  key = names.key(lot)
  if @lot is some(in_use) and names.key(in_use) == key { fail :same_lot(in_use) }

  @lot = lot
  record_change(edit @timeline, edit @chart, :lot_change(key))
}

fn Assay.recalibrate(edit self) {
  claim @has_recalibrated(old self)

  record_change(edit @timeline, edit @chart, :recalibration)
}

// Only the first correction after a failed control starts a new chart. If every change did, a lab
// that recalibrates each morning would never see a long run on one side.
fn record_change(edit history: Timeline, edit recent: Chart, change: Mark) {
  had_new_failure = history.has_new_failure
  history.record(change)
  if had_new_failure and not history.has_new_failure { recent = Chart.new(recent.by_level.size) }
}

spec fn Assay.can_change_lot(self, lot: Str) -> Bool {
  is_in_use = @lot is some(in_use) and names.expected_key(in_use) == names.expected_key(lot)
  names.is_legible(lot) and not is_in_use
}

spec fn Assay.has_changed_lot(self, before: Assay, lot: Str) -> Bool {
  identical(self, Assay { ..before, lot: @lot, chart: @chart, timeline: @timeline })
    and @lot == lot
    and @has_marked(before, :lot_change(names.expected_key(lot)))
}

spec fn Assay.has_recalibrated(self, before: Assay) -> Bool {
  identical(self, Assay { ..before, chart: @chart, timeline: @timeline })
    and @has_marked(before, :recalibration)
}

// Nothing corrects a failure but a recalibration, or an event that really changes the lot. Naming
// the first lot doesn't show that it has changed.
spec fn Assay.keeps_failure(self, before: Assay, event: Event) -> Bool {
  is_another_lot = event is :lot_change(_) and before.lot is not none and @lot != before.lot
  if before.timeline.needs_correction and event != :recalibration and not is_another_lot {
    @timeline.needs_correction and @status() == :stopped
  }
}
