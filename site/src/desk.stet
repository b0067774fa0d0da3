// The report that's being edited, which is saved in the browser at every change.
import storage
import widgets/toasts
import ./manuscript { Place }
import ./report { Report }
import ./sample
import ./survey { Refusal }

live store = storage.slot("gas-probe-report", sample.report())

pub live report = @store.value
pub live survey = @report.survey
pub live marks = @report.marks()
pub live unanswered = @report.unanswered()
pub live is_draft = @report.is_draft()

// If the survey refuses any part of a change, none of it is kept, and a toast says why.
pub fn change(make_change: fn(edit Report) fails Refusal) -> ignorable Bool {
  var changed = copy @report
  make_change(edit changed) catch refusal {
    toasts.show(refusal.message(), kind: :warning)
    return false
  }

  @store.set(changed)
  true
}

pub fn write(place: Place, text: Str) { change(report => report.write(place, text)) }
