// A field whose text has to be of some kind, such as a number.
import widgets/toasts
import ./desk

// The report follows every key, so nothing is lost or misprinted if the field is never left. While
// there's a `complaint` about the text, the report has what it had before.
pub view CheckedInput(saved: Str, complaint: fn(Str) -> Text?, on.store: Text, on.done, ...input) {
  var typed: Text? = none
  var before: Text = saved

  fn follow(text: Str) {
    if @typed is none { @before = saved }
    @typed = text
    on.store(if complaint(text) is none { text } else { @before })
  }

  fn finish() {
    if @typed.take() is some(text) and complaint(text) is some(message) {
      toasts.show(message, kind: :warning)
    }
  }

  <input
    ...
    autocomplete="off"
    value={@typed else saved}
    on.input={follow(value)}
    on.blur={finish()}
    on.keydown.escape={if @typed.take() is not none { on.store(@before) }}
    on.keydown.enter={
      finish()
      desk.end_typing()
      on.done()
    }
  />
}
