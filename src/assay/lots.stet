// An assay's lot changes and recalibrations, which are the only things that can correct a failure.
part of assay

// A change with no new lot is a recalibration.
fn Assay.change_setup(edit self, new_lot: Text?) {
  proved require if new_lot is some(name) { names.is_legible(name) }

  claim if old @timeline.needs_correction and new_lot is not none and old @lot is none {
    @timeline.needs_correction
  }

  had_new_failure = @timeline.has_new_failure
  if new_lot is some(lot) {
    @lot = lot
    @timeline.record(:lot_change(unicode.name_key(lot)))
  } else {
    @timeline.record(:recalibration)
  }

  // Only the first correction after a failed control starts a new chart. If every change did, a lab
  // that recalibrates each morning would never see a long run on one side.
  if had_new_failure and not @timeline.has_new_failure { @chart = Chart.new(@plan.levels.size) }
}
