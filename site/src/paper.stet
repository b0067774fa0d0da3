// The typeset report.
import ./attention
import ./charts { Peaks, ProbeTrend, RecheckTrend }
import ./desk
import ./follow_up { FollowUp }
import ./landfill { Probe }
import ./manuscript { Section }
import ./prose_view { Prose }
import ./survey { Visit }
import ./tables { ReadingsTable, VisitsTable }
import ./wording

const visits_per_table = 5

pub view Paper() {
  <article class="paper light" class.draft={desk.is_draft} id="report-top" aria-label="Report">
    <Masthead/>
    <Chapter section={:summary}>
      view margin() { <Peaks/> }
    </Chapter>
    <Chapter section={:visits}>
      if not desk.survey.visits.is_empty() { <figure><VisitsTable/></figure> }
    </Chapter>
    <Chapter section={:probes}>
      <Readings/>
      for probe in desk.survey.probes { <ProbeEntry probe={probe}/> }
    </Chapter>
    <Chapter section={:follow_up}><FollowUps/></Chapter>
  </article>
}

view Masthead() {
  letterhead = desk.report.letterhead

  <header class="masthead">
    <div>
      <p class="kicker">"Quarterly gas probe report"</p>
      <h1>{letterhead.site_name()}</h1>
      <p class="byline">
        {wording.capitalized(desk.survey.quarter.in_words())}
        if not letterhead.permit.is_blank() { " · Permit {letterhead.permit}" }
        if not letterhead.technician.is_blank() { " · Prepared by {letterhead.technician}" }
      </p>
    </div>
    if desk.is_draft { <p class="stamp">"Draft"</p> }
  </header>
}

view Chapter(section: Section, margin: view(), children: view()) {
  <section id="report-{section.name}">
    <div class="spread">
      <div>
        <h2><span class="numeral">"{Int(section) + 1}"</span>{section.title}</h2>
        <Prose place={:section(section)}/>
      </div>
      margin()
    </div>
    children()
  </section>
}

// Paper can't scroll sideways, so a quarter of weekly visits takes several tables.
view Readings() {
  visits = desk.survey.visits

  for start in 0..visits.size by visits_per_table {
    end = min(start + visits_per_table, visits.size)
    <ReadingsFigure visits={visits[start..end]} is_last={end == visits.size}/>
  }
}

view ReadingsFigure(visits: List<Visit>, is_last: Bool) {
  <figure>
    <ReadingsTable
      label="Methane readings"
      visits={visits}
      figures={if is_last { [:highest, :average] } else { [] }}
    >
      view reading(cell) {
        <span
          class="reading"
          class.lit={attention.lit_readings.has(cell.spot)}
          class.over={cell.is_high()}
          class.unread={not cell.is_read()}
        >
          if cell.is_high() {
            <span class="flag" role="img" aria-label="Over the limit:">"▲"</span>
          }
          {cell.reading.in_words()}
        </span>
      }
    </ReadingsTable>
    if is_last {
      <figcaption>
        "Methane by volume. ▲ is over the limit. The highest and average cover the quarter, and leave out what’s unread. "
        "Only the highest includes rechecks."
      </figcaption>
    }
  </figure>
}

view ProbeEntry(probe: Probe) {
  <div class="spread entry" id="report-probe-{probe.id}">
    <div>
      <h3>{probe.name}<i>" {probe.location}"</i></h3>
      <Prose place={:probe(probe.id)}/>
    </div>
    <ProbeTrend probe={probe}/>
  </div>
}

view FollowUps() {
  follow_ups = desk.report.follow_ups()

  for item in follow_ups key item.cell.spot { <FollowUpEntry item={item}/> }
  if follow_ups.is_empty() {
    <p class="entry all-clear">"No reading over a limit has been recorded."</p>
  }
}

view FollowUpEntry(item: FollowUp) {
  <div class="spread entry">
    <div>
      <h3>{item.cell.label()}</h3>
      <p class="finding">{item.finding()}</p>
      <Prose place={:action(item.cell.spot)}/>
      if not item.has_action { <p class="awaiting">"Awaiting the action taken."</p> }
      for recheck in item.rechecks { <p class="outcome">{follow_up.outcome(recheck)}</p> }
      if item.needs_confirming() {
        <p class="awaiting">
          "The reading, its limit or its date has changed since this was answered."
        </p>
      }
      match item.standing {
        :unchecked => <p class="awaiting">"Awaiting a recheck."</p>
        :still_over if item.is_to_carry => <p>"This is carried forward to the next quarter."</p>
        :still_over => <p class="awaiting">"Awaiting another recheck."</p>
        :closed => {}
      }
    </div>
    <RecheckTrend item={item}/>
  </div>
}
