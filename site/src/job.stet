// Everything that's saved: the lists as they were pasted, the pour that they make, and the
// settings.
import json { Json }
import ./paste/sheet { Sheet }
import ./rules/gauge { Settings }
import ./rules/pour { Pour }

pub data Job {
  wax_sheet: Sheet = Sheet {},
  bench_sheet: Sheet = Sheet {},
  pour: Pour = Pour([], []),
  settings: Settings = Settings {},
}

pub Job is Json

// Each side's weights are shown in the unit of its own scale.
pub fn Job.show_wax(self, weight: Int) -> Text { @wax_sheet.unit.show(weight) }

pub fn Job.show_bronze(self, weight: Int) -> Text { @bench_sheet.unit.show(weight) }
