// The typeset report.
import ./desk
import ./landfill { Probe }
import ./manuscript { Section }
import ./prose_view { Prose }
import ./wording

pub view Paper() {
  <article class="paper light" aria-label="Report">
    <Masthead/>
    <Chapter section={:summary}></Chapter>
    <Chapter section={:visits}></Chapter>
    <Chapter section={:probes}>
      for probe in desk.survey.probes { <ProbeEntry probe={probe}/> }
    </Chapter>
    <Chapter section={:follow_up}></Chapter>
  </article>
}

view Masthead() {
  letterhead = desk.report.letterhead

  <header class="masthead">
    <div>
      <p class="kicker">"Quarterly gas probe report"</p>
      <h1>
        if letterhead.site.is_blank() { "Unnamed site" } else { {letterhead.site} }
      </h1>
      <p class="byline">
        {wording.capitalized(desk.survey.quarter.in_words())}
        if not letterhead.permit.is_blank() { " · Permit {letterhead.permit}" }
        if not letterhead.technician.is_blank() { " · Prepared by {letterhead.technician}" }
      </p>
    </div>
    if desk.is_draft { <p class="stamp">"Draft"</p> }
  </header>
}

view Chapter(section: Section, margin: view(), children: view()) {
  <section id="report-{section.name}">
    <div class="spread">
      <div>
        <h2><span class="numeral">"{Int(section) + 1}"</span>{section.title}</h2>
        <Prose place={:section(section)}/>
      </div>
      margin()
    </div>
    children()
  </section>
}

view ProbeEntry(probe: Probe) {
  <div class="spread entry" id="report-probe-{probe.id}">
    <div>
      <h3>{probe.name}<i>" {probe.location}"</i></h3>
      <Prose place={:probe(probe.id)}/>
    </div>
  </div>
}
