import ./checked_input { CheckedInput }
import ./desk
import ./landfill { Zone }
import ./methane

pub view SiteEditor() {
  letterhead = desk.report.letterhead

  <section class="stack">
    <h2>"Letterhead"</h2>
    <label>
      "Site name"
      <input value={letterhead.site} on.input={desk.name_site(value)}/>
    </label>
    <div class="fields">
      <label>
        "Permit"
        <input
          value={letterhead.permit}
          on.input={desk.change(
            report => report.letterhead.permit = copy value,
            typed_in: "permit",
          )}
        />
      </label>
      <label>
        "Prepared by"
        <input
          value={letterhead.technician}
          on.input={desk.change(
            report => report.letterhead.technician = copy value,
            typed_in: "technician",
          )}
        />
      </label>
    </div>
  </section>
  <section class="stack part">
    <h2>"Methane limits"</h2>
    <div class="fields">
      for zone in Zone.all {
        <label>
          "{zone.label} limit, %"
          <CheckedInput
            inputmode="decimal"
            saved={methane.digits(desk.survey.limits.of(zone))}
            complaint={methane.limit_complaint}
            on.store={set_limit(zone, value)}
          />
        </label>
      }
    </div>
    <p class="hint">
      "Changing a limit marks each sentence that cites it, or a reading that’s held to it."
    </p>
  </section>
}

fn set_limit(zone: Zone, typed: Str) {
  limit = methane.parse_percent(typed) else panic("the field has checked it")
  desk.change(report => report.survey.limits.of(zone) = limit, typed_in: "limit-{zone.name}")
}
