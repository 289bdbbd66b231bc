// The page's state. Only the job is stored, and all the rest follows from it.
import storage
import ./rules/entries as entry_rules
import ./rules/gauge { learn }
import ./rules/proposals { propose }
import ./rules/sculptures as sculpture_rules
import ./sample { sample_job }

live saved = storage.slot("wax-to-bronze", sample_job())

pub live job = @saved.value
pub live pour = @job.pour
pub live gauge = learn(@pour, @job.settings)
live proposals = propose(@pour, @gauge)
pub live entries = entry_rules.entries(@pour, @proposals)
pub live sculptures = sculpture_rules.sculptures(@pour, @gauge, @proposals)
