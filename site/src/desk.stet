// The reports, which are saved in the browser at every change.
import storage
import widgets/toasts
import ./binder { Binder }
import ./manuscript { Place }
import ./report { Report }
import ./sample
import ./survey { Refusal }

live store = storage.slot("gas-probe-reports", Binder(sample.report()))

pub live binder = @store.value
pub live report = @binder.open()
pub live survey = @report.survey
pub live marks = @report.marks()
pub live unanswered = @report.unanswered()
pub live is_draft = @report.is_draft()
pub live is_save_unreadable = @store.is_unreadable

// If the survey refuses any part of a change, none of it is kept, and a toast says why.
pub fn change(make_change: fn(edit Report) fails Refusal) -> ignorable Bool {
  var changed = copy @report
  make_change(edit changed) catch refusal {
    toasts.show(refusal.message(), kind: :warning)
    return false
  }

  change_binder(it => it.replace_open(copy changed))
  true
}

pub fn write(place: Place, text: Str) { change(report => report.write(place, text)) }

pub fn change_binder(make_change: fn(edit Binder)) {
  var changed = copy @binder
  make_change(edit changed)
  @store.set(changed)
}
