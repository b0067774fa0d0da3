import icons { Icon }
import widgets/toasts
import ./calendar { full_date }
import ./cells { Cell }
import ./checked_input { CheckedInput }
import ./desk
import ./landfill { Probe, ProbeName, Zone, name_key }
import ./prose_editor { ProseField }
import ./survey { Refusal }
import ./wording

pub view ProbesEditor() {
  <ProseField place={:section(:probes)} label="About the probes"/>
  for probe in desk.survey.probes {
    <section class="stack part">
      <ProbeFields probe={probe}/>
      <ProseField place={:probe(probe.id)} label="Note on {probe.name}"/>
    </section>
  }
  <NewProbe/>
}

view ProbeFields(probe: Probe) {
  <div class="fields">
    <label>
      "Probe"
      <CheckedInput
        aria-label="Name of {probe.name}"
        saved={probe.name}
        complaint={name_complaint(_, others_than(probe))}
        on.store={rename(probe, value)}
      />
    </label>
    <label class="longer">
      "Location"
      <input
        aria-label="Location of {probe.name}"
        value={probe.location}
        on.input={update(Probe { ..probe, location: value }, typed_in: "location-{probe.id}")}
      />
    </label>
    <label class="fitted">
      "Limit"
      <select
        aria-label="Limit for {probe.name}"
        value={probe.zone}
        on.change={update(Probe { ..probe, zone: value })}
      >
        for zone in Zone.all { <option value={zone.name}>{zone.label}</option> }
      </select>
    </label>
    <button
      class="ghost icon"
      aria-label="Remove {probe.name}"
      data-tip="Remove this probe"
      on.click={await remove(probe)}
    >
      <Icon name={icons.trash_2}/>
    </button>
  </div>
}

view NewProbe() {
  var typed = ""

  fn add() {
    if desk.change(it => _ = it.survey.add_probe(checked_name(@typed, it.survey.probes))) {
      @typed = ""
    }
  }

  <form class="part" on.submit={add()}>
    <div class="fields">
      <label>"Name of another probe"<input placeholder="GP-6" value={edit @typed}/></label>
      <button disabled={@typed.is_blank()}><Icon name={icons.plus}/>"Add probe"</button>
    </div>
  </form>
}

// The name that was typed, if a probe can have it beside these others.
fn checked_name(typed: Str, others: [Probe]) -> ProbeName {
  name = ProbeName.of(typed.trim()) else fail Refusal.unfit_name
  if others.any(other => name_key(other.name) == name_key(name)) { fail Refusal.name_taken }
  name
}

fn name_complaint(typed: Str, others: List<Probe>) -> Text? {
  _ = checked_name(typed, others) catch refusal { return refusal.message() }
  none
}

fn others_than(probe: Probe) -> List<Probe> {
  desk.survey.probes.filter(other => other.id != probe.id)
}

fn rename(probe: Probe, typed: Str) {
  others = others_than(probe)
  desk.change(
    report => report.survey.update_probe(Probe { ..probe, name: checked_name(typed, others) }),
    typed_in: "name-{probe.id}",
  )
}

fn update(probe: Probe, typed_in: Text? = none) {
  desk.change(report => report.survey.update_probe(probe), typed_in)
}

fn remove(probe: Probe) {
  passages = desk.survey.carried_cells().filter(cell => cell.spot.probe == probe.id)
  for cell in passages {
    desk.binder.check_removable(cell.spot) catch refusal {
      toasts.show(why_kept(refusal), kind: :warning)
      return
    }
  }

  if await desk.confirm("Remove {probe.name}?", "Remove", what_goes(passages)) {
    desk.change(report => report.remove_probe(probe.id))
  }
}

fn why_kept(refusal: Refusal) -> Text {
  if refusal is :high_recheck(_) { return refusal.message() }
  "This probe can’t be removed until its reading from an earlier quarter is closed. {refusal.message()}"
}

fn what_goes(passages: [Cell]) -> Text {
  own = "Its readings and its note go too, and the sentences that cite it will be marked."
  named = passages.map(cell => "its passage for {full_date(cell.date)} ({cell.reading.in_words()})")
  listed = wording.listed(named) else return own
  "{own} It also takes {listed}, with any action and rechecks."
}
