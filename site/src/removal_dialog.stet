// Removing a carried passage, or a probe with its passages: it checks, and then warns or asks.
import widgets/toasts
import ./calendar { full_date }
import ./cells { Cell }
import ./desk
import ./landfill { Probe }
import ./removal { Objection }
import ./wording

pub type Target = passage(Cell) | probe(Probe)

// Checking first saves her a question that would come to nothing. After a yes, the binder checks
// again, since another tab may have changed last quarter's report.
pub fn remove(target: Target) {
  passages = target.passages()
  for cell in passages {
    removal.check(cell.spot, desk.report, desk.binder.reports) catch objection {
      toasts.show(target.why_kept(objection), kind: :warning)
      return
    }
  }

  if not await desk.confirm(target.question(), "Remove", target.what_goes(passages)) { return }
  match target {
    :passage(cell) => desk.change_binder(it => it.remove_carried(cell.spot))
    :probe(probe) => desk.change(report => report.remove_probe(probe.id))
  }
}

// The carried passages that would go.
fn Target.passages(self) -> List<Cell> {
  match self {
    :passage(cell) => [cell]
    :probe(probe) => desk.survey.carried_cells().filter(cell => cell.spot.probe == probe.id)
  }
}

fn Target.why_kept(self, objection: Objection) -> Text {
  if self is :passage(_) or objection is :high_recheck(_) { return objection.message() }
  "This probe can’t be removed until its reading from an earlier quarter is closed. {objection.message()}"
}

fn Target.question(self) -> Text {
  match self {
    :passage(cell) => "Remove {cell.probe}’s passage for {full_date(cell.date)}?"
    :probe(probe) => "Remove {probe.name}?"
  }
}

fn Target.what_goes(self, passages: [Cell]) -> Text {
  if self is :passage(cell) {
    return "Its reading of {cell.reading.in_words()}, its action and its rechecks go from this report, and the sentences that cite them will be marked."
  }

  own = "Its readings and its note go too, and the sentences that cite it will be marked."
  named = passages.map(cell => "its passage for {full_date(cell.date)} ({cell.reading.in_words()})")
  listed = wording.listed(named) else return own
  "{own} It also takes {listed}, with any action and rechecks."
}
