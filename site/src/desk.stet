// The report that's being edited, which is saved in the browser at every change.
import storage
import ./sample

live store = storage.slot("gas-probe-report", sample.report())

pub live report = @store.value
pub live survey = @report.survey
pub live is_draft = @report.is_draft()
