import widgets/toasts
import ./desk
import ./landfill { Zone }
import ./methane

pub view SiteEditor() {
  letterhead = desk.report.letterhead

  <section class="stack">
    <h2>"Letterhead"</h2>
    <label>
      "Site name"
      <input
        value={letterhead.site}
        on.input={desk.change(report => report.letterhead.site = copy value, typed_in: "site")}
      />
    </label>
    <div class="fields">
      <label>
        "Permit"
        <input
          value={letterhead.permit}
          on.input={desk.change(
            report => report.letterhead.permit = copy value,
            typed_in: "permit",
          )}
        />
      </label>
      <label>
        "Prepared by"
        <input
          value={letterhead.technician}
          on.input={desk.change(
            report => report.letterhead.technician = copy value,
            typed_in: "technician",
          )}
        />
      </label>
    </div>
  </section>
  <section class="stack part">
    <h2>"Methane limits"</h2>
    <div class="fields">
      for zone in Zone.all {
        <label>
          "{zone.label} limit, %"
          <input
            inputmode="decimal"
            value={methane.digits(desk.survey.limits.of(zone))}
            on.change={set_limit(zone, value)}
          />
        </label>
      }
    </div>
    <p class="hint">
      "Changing a limit marks each sentence that cites it, or a reading that’s held to it."
    </p>
  </section>
}

fn set_limit(zone: Zone, typed: Str) {
  if methane.parse_percent(typed) is some(limit) {
    desk.change(report => report.survey.limits.of(zone) = limit)
  } else {
    toasts.show(
      "A limit has to be a number from 0 to 100, with up to two decimals.",
      kind: :warning,
    )
  }
}
