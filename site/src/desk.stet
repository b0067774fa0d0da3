// The reports, which are saved in the browser at every change.
import locale
import storage
import time { Date }
import extra/undo { History }
import widgets/dialog
import widgets/toasts
import ./binder { Binder }
import ./manuscript { Place }
import ./removal { Objection }
import ./report { Report }
import ./sample
import ./survey { Refusal }
import ./typing { Span }

var history = History<Binder>.new(max_steps: 100)

type Field = site_name | other(key: Text)

// The field that made the last change, if that was a keystroke. A run of those is undone as one.
var last_typed_in: Field? = none

// The reports as they were before the run of keys that's naming the site.
var before_naming: Binder? = none

live store = storage.slot(
  "gas-probe-reports",
  Binder(sample.report()),
  shows_notice: false,
  on.outside_change: take_up_saved(),
)

pub live binder = @store.value
pub live report = @binder.open()
pub live survey = @report.survey
pub live marks = @report.marks()
pub live unanswered = @report.unanswered()
pub live is_draft = @report.is_draft()
pub live is_empty = @survey.cells().is_empty()
pub live can_undo = @history.can_undo()
pub live can_redo = @history.can_redo()
pub live is_save_unreadable = @store.is_unreadable
pub live has_save_failed = @store.has_failed

pub fn change(
  make_change: fn(edit Report) fails Refusal,
  typed_in: Text? = none,
) -> ignorable Bool {
  change_binder(it => {
    var changed = copy it.open()
    make_change(edit changed)
    it.replace_open(changed)
  }, typed_in)
}

pub fn write(place: Place, text: Str, inserted: Span = Span {}) {
  change(report => report.write(place, text, inserted), typed_in: place.key())
}

// A name may be another site's on its way to being typed. Each key starts from the reports as they
// were, so that nothing stays that was caught up from there.
pub fn name_site(name: Str) {
  if @last_typed_in != :site_name { @before_naming = @binder }
  var named = copy (@before_naming else panic("the run's first key kept them"))
  named.name_site(name)
  commit(named, :site_name)
}

// If any part of a change is refused, none of it is kept, and a toast says why.
pub fn change_binder(
  make_change: fn(edit Binder) fails Refusal | Objection,
  typed_in: Text? = none,
) -> ignorable Bool {
  var changed = copy @binder
  make_change(edit changed) catch failure {
    why = match failure {
      Refusal(refusal) => refusal.message()
      Objection(objection) => objection.message()
    }

    toasts.show(why, kind: :warning)
    return false
  }

  commit(changed, typed_in.map(key => Field.other(key)))
  true
}

fn commit(take changed: Binder, typed_in: Field?) {
  if changed == @binder { return }
  if typed_in is none or typed_in != @last_typed_in { @history.record(@binder) }
  save(changed, typed_in)
}

// Asks before something is removed. A yes is only about the report as it was when she was asked.
pub fn confirm(question: Str, accept: Str, detail: Str = "") -> Bool {
  asked_about = copy @report
  if not await dialog.confirm(question, detail, accept, is_destructive: true) { return false }
  if @report == asked_about { return true }
  toasts.show("Another tab changed the report meanwhile, so nothing was removed.", kind: :warning)
  false
}

pub fn end_typing() { @last_typed_in = none }

pub fn undo() {
  var restored = copy @binder
  if @history.undo(edit restored) { save(restored, none) }
}

pub fn redo() {
  var restored = copy @binder
  if @history.redo(edit restored) { save(restored, none) }
}

pub fn today() -> Date {
  now = Clock.now()
  locale.local_date(now) else time.date(now)  // A browser that knows no zone goes by UTC.
}

// Catching up goes through all of the site's earlier reports, which is too slow to do at every key.
// An ordinary edit doesn't need it, since it changes neither those reports nor which they are.
fn save(take changed: Binder, typed_in: Field?) {
  is_ordinary_edit = changed.is_open_as(@binder) and typed_in != :site_name
  settle(edit changed, catches_up: not is_ordinary_edit)
  @last_typed_in = typed_in
  @store.set(changed)
}

task start { take_up_saved() }

// Undo would erase another tab's work, so that ends the history. What's saved may also be from an
// older version of the page, which took any date for a recheck and didn't catch up.
fn take_up_saved() {
  @history.clear()
  end_typing()

  var saved = copy @binder
  settle(edit saved)
  if saved != @binder { @store.set(saved) }
}

// Whatever is saved or loaded comes through here. So a report catches up however it came to be
// open, and a recheck that's dated ahead is refused however it got in.
fn settle(edit reports: Binder, catches_up: Bool = true) {
  if catches_up { reports.catch_up() }
  reports.refuse_future_rechecks(today())
}
