// Choosing a report, starting one, and keeping a copy in a file.
import browser
import icons { Icon }
import json
import uploads
import widgets/dialog
import widgets/menus
import widgets/toasts
import ./attention
import ./calendar { Quarter, QuarterNumber, Year }
import ./desk
import ./report { Report }

pub view ReportMenu() {
  var is_starting = false

  <menus.Menu id="reports" aria-label="{desk.survey.quarter.label()} and other reports">
    view label() {
      {desk.survey.quarter.label()} <Icon name={icons.chevron_down}/>
    }
    for index, report in desk.binder.reports key index {
      <menus.RadioItem
        checked={index == desk.binder.open_at}
        on.click={desk.change_binder(it => it.turn_to(index))}
      >
        {report.title()}
      </menus.RadioItem>
    }
    <hr/>
    <menus.MenuItem on.click={start_next_quarter()}>
      "Start next quarter from this one"
    </menus.MenuItem>
    <menus.MenuItem on.click={@is_starting = true}>
      "Start a blank report, or open a copy…"
    </menus.MenuItem>
    <menus.MenuItem on.click={download()}>"Download a copy"</menus.MenuItem>
    <menus.MenuItem disabled={desk.binder.reports.size == 1} on.click={delete()}>
      "Delete this report…"
    </menus.MenuItem>
  </menus.Menu>
  if @is_starting { <NewReport on.close={@is_starting = false}/> }
}

view NewReport(on.close) {
  var site = ""
  var year: Year = desk.survey.quarter.year
  var number: QuarterNumber = desk.survey.quarter.number

  fn start() {
    var report = Report(Quarter { year: @year, number: @number })
    report.letterhead.site = @site.trim()
    add(report)
    on.close()
  }

  action open_copy(file: File) {
    skip if running

    if await Files.read_text(file) is some(text) and Report.from_copy(text) is some(report) {
      add(report)
      await on.close()
    } else {
      toasts.show("That file isn’t a copy of a report.", kind: :warning)
    }
  }

  <dialog.Dialog aria-label="Start a blank report" on.close={on.close()}>
    <form on.submit={start()}>
      <h2>"Start a blank report"</h2>
      <label>"Name of the site"<input value={edit @site}/></label>
      <label>
        "Quarter"
        <select value={edit @number}>
          for choice in 1..=4 { <option value="{choice}">"Q{choice}"</option> }
        </select>
      </label>
      <label>"Year"<input inputmode="numeric" value={edit @year}/></label>
      <footer>
        <uploads.FileButton
          class="ghost"
          accept=".json"
          multiple={false}
          on.files={for file in value { open_copy(file) }}
        >
          "Open a copy…"
        </uploads.FileButton>
        <button type="button" on.click={on.close()}>"Cancel"</button>
        <button class="primary" disabled={@site.is_blank()}>"Start"</button>
      </footer>
    </form>
  </dialog.Dialog>
}

fn add(report: Report) {
  desk.change_binder(it => it.add(copy report))
  attention.open(:readings)
}

fn start_next_quarter() {
  desk.change_binder(it => it.turn_to_next_quarter())
  attention.open(:readings)
}

fn download() {
  Files.download(File([json.encode(desk.report)], "{desk.report.title()}.json"))
}

action delete() {
  skip if running

  if await desk.confirm("Delete {desk.report.title()}?", "Delete") {
    desk.change_binder(it => it.remove_open())
  }
}
