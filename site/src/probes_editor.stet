import icons { Icon }
import ./checked_input { CheckedInput }
import ./desk
import ./landfill { Probe, ProbeName, Zone, name_key }
import ./prose_editor { ProseField }
import ./removal_dialog
import ./survey { Refusal }

pub view ProbesEditor() {
  <ProseField place={:section(:probes)} label="About the probes"/>
  for probe in desk.survey.probes {
    <section class="stack part">
      <ProbeFields probe={probe}/>
      <ProseField place={:probe(probe.id)} label="Note on {probe.name}"/>
    </section>
  }
  <NewProbe/>
}

view ProbeFields(probe: Probe) {
  <div class="fields">
    <label>
      "Probe"
      <CheckedInput
        aria-label="Name of {probe.name}"
        saved={probe.name}
        complaint={name_complaint(_, others_than(probe))}
        on.store={rename(probe, value)}
      />
    </label>
    <label class="longer">
      "Location"
      <input
        aria-label="Location of {probe.name}"
        value={probe.location}
        on.input={update(Probe { ..probe, location: value }, typed_in: "location-{probe.id}")}
      />
    </label>
    <label class="fitted">
      "Limit"
      <select
        aria-label="Limit for {probe.name}"
        value={probe.zone}
        on.change={update(Probe { ..probe, zone: value })}
      >
        for zone in Zone.all { <option value={zone.name}>{zone.label}</option> }
      </select>
    </label>
    <button
      class="ghost icon"
      aria-label="Remove {probe.name}"
      data-tip="Remove this probe"
      on.click={await removal_dialog.remove(:probe(probe))}
    >
      <Icon name={icons.trash_2}/>
    </button>
  </div>
}

view NewProbe() {
  var typed = ""

  fn add() {
    if desk.change(it => _ = it.survey.add_probe(checked_name(@typed, it.survey.probes))) {
      @typed = ""
    }
  }

  <form class="part" on.submit={add()}>
    <div class="fields">
      <label>"Name of another probe"<input placeholder="GP-6" value={edit @typed}/></label>
      <button disabled={@typed.is_blank()}><Icon name={icons.plus}/>"Add probe"</button>
    </div>
  </form>
}

// The name that was typed, if a probe can have it beside these others.
fn checked_name(typed: Str, others: [Probe]) -> ProbeName {
  name = ProbeName.of(typed.trim()) else fail Refusal.unfit_name
  if others.any(other => name_key(other.name) == name_key(name)) { fail Refusal.name_taken }
  name
}

fn name_complaint(typed: Str, others: List<Probe>) -> Text? {
  _ = checked_name(typed, others) catch refusal { return refusal.message() }
  none
}

fn others_than(probe: Probe) -> List<Probe> {
  desk.survey.probes.filter(other => other.id != probe.id)
}

fn rename(probe: Probe, typed: Str) {
  others = others_than(probe)
  desk.change(
    report => report.survey.update_probe(Probe { ..probe, name: checked_name(typed, others) }),
    typed_in: "name-{probe.id}",
  )
}

fn update(probe: Probe, typed_in: Text? = none) {
  desk.change(report => report.survey.update_probe(probe), typed_in)
}
