// Everything that's saved: the lists as they were pasted, the pour that they make, and the
// settings.
import json { Json }
import ./paste/bench_list { read_castings }
import ./paste/sheet { Sheet }
import ./paste/wax_list { read_waxes, wax_units }
import ./rules/gauge { Settings }
import ./rules/pour { Pour }
import ./rules/relist { relist }
import ./rules/weight { Unit }

pub data Job {
  wax_sheet: Sheet = Sheet {},
  bench_sheet: Sheet = Sheet {},
  pour: Pour = Pour([], []),
  settings: Settings = Settings {},
}

pub Job is Json

pub fn Job.with_lists(self, wax_sheet: Sheet, bench_sheet: Sheet) -> Job {
  waxes = read_waxes(wax_sheet).pieces
  pour = relist(@pour, waxes, read_castings(bench_sheet, waxes).pieces)
  Job { wax_sheet, bench_sheet, pour, settings: @settings }
}

// The unit of a bare number on this wax's line. A saved list may no longer be read as it was.
pub fn Job.unit_of(self, wax: Int) -> Unit {
  units = wax_units(@wax_sheet)
  if units.size == @pour.line_count() { units[@pour.line_of(wax)] } else { @wax_sheet.unit }
}

// No metal is lighter than wax or a hundred times as heavy, so one list must be in the wrong unit.
pub fn Job.has_odd_units(self) -> Bool {
  if @pour.waxes.is_empty() or @pour.castings.is_empty() { return false }
  wax = @pour.lines().sum(it => Int(it.weight)) / @pour.line_count()
  bronze = @pour.castings.sum(it => Int(it.weight)) / @pour.castings.size
  bronze < wax or bronze > 100 * wax
}

// Each side's weights are shown in the unit of its own scale.
pub fn Job.show_wax(self, weight: Int) -> Text { @wax_sheet.unit.show(weight) }

// A prediction is only good to a percent or so, and its tenths of a gram would be noise.
pub fn Job.show_estimate(self, weight: Int) -> Text {
  @show_bronze(if weight < 100_000 { weight } else { (weight + 500) / 1000 * 1000 })
}

pub fn Job.show_bronze(self, weight: Int) -> Text { @bench_sheet.unit.show(weight) }
