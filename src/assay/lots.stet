// An assay's lot changes and recalibrations, which are the only things that can correct a failure.
part of assay

fn Assay.change_lot(edit self, lot: Str) fails Refusal {
  proved require names.is_legible(lot)

  claim if old @timeline.needs_correction and old @lot is none { @timeline.needs_correction }

  // Otherwise naming the lot again would pass for correcting a failure.
  key = unicode.name_key(lot)
  if @lot is some(in_use) and unicode.name_key(in_use) == key { fail :same_lot(in_use) }

  @lot = lot
  record_change(edit @timeline, edit @chart, :lot_change(key))
}

fn Assay.recalibrate(edit self) { record_change(edit @timeline, edit @chart, :recalibration) }

// Only the first correction after a failed control starts a new chart. If every change did, a lab
// that recalibrates each morning would never see a long run on one side.
fn record_change(edit history: Timeline, edit recent: Chart, change: Mark) {
  had_new_failure = history.has_new_failure
  history.record(change)
  if had_new_failure and not history.has_new_failure { recent = Chart.new(recent.by_level.size) }
}
