// The invented site that a first visit opens on. Its report is nearly done: one reading has just
// been corrected, and one high reading is still to be answered.
import time { Date }
import ./calendar { Quarter }
import ./landfill { Letterhead, Probe, Zone }
import ./methane
import ./rechecks { Recheck }
import ./report { Report }
import ./spots { Spot }
import ./survey { Survey, Visit }

data SampleProbe { name: Text, location: Text, readings: Text, zone: Zone = :boundary }

const probes: List<SampleProbe> = [
  SampleProbe { name: "GP-1", location: "North gate", readings: "0.0 0.1 0.0" },
  SampleProbe { name: "GP-2", location: "Orchard Road fence", readings: "0.8 1.1 1.6" },
  SampleProbe { name: "GP-3", location: "East slope, below Cell 2", readings: "3.4 6.8 2.9" },
  SampleProbe { name: "GP-4", location: "Creek bottom", readings: "0.6 flooded 0.9" },
  SampleProbe { name: "GP-5", location: "West pasture", readings: "0.3 0.4 skipped" },
  SampleProbe { name: "SH-1", location: "Scale house", readings: "0.2 0.5 1.4", zone: :building },
]

const visits: List<(Int, Int, Text)> = [
  (10, 14, "Clear, 58°F, barometer steady"),
  (11, 12, "After heavy rain, 46°F, barometer falling"),
  (12, 10, "Frozen ground, 29°F, barometer falling"),
]

const notes: List<Text> = [
  "The gate probe stayed quiet, and never read more than [highest at GP-1].",
  "This is the probe nearest the houses. It ended the quarter at [GP-2, Dec 10], well under the limit.",
  "Methane rose from [GP-3, Oct 14] to [GP-3, Nov 12] as the barometer fell. It was back to [GP-3, Dec 10] by the last visit.",
  "The creek was over its banks on [Nov 12], and the probe was [GP-4, Nov 12]. Its [readings taken at GP-4] averaged [average at GP-4].",
  "Ice closed the pasture track on [Dec 10]. Until then the probe had read no more than [highest at GP-5].",
  "Readings under the scale house crept up as the ground cooled, from [SH-1, Oct 14] to [SH-1, Dec 10].",
]

const summary = """
  We monitored [probes on site] on [visits made] in the [quarter]. The highest methane level was [highest], at [where highest] on [when highest]. In all we found [readings over limit] over the site's limits.

  Those limits are [boundary limit] by volume at the property boundary and [building limit] in buildings.
  """

pub fn report() -> Report {
  build() catch _ { panic("the sample breaks a rule of the survey") }
}

fn build() -> Report {
  var made = Report(Quarter { year: 2026, number: 4 })
  made.letterhead = Letterhead {
    site: "Alder Hollow Landfill",
    permit: "SW-0417",
    technician: "Marisol Vega",
  }

  take_readings(edit made.survey)
  write_prose(edit made)

  answered = Spot(3, 2)
  made.survey.record_recheck(answered, Recheck {
    id: 1,
    date: day(11, 19),
    reading: :measured(3.1),
  })

  made.write(
    :action(answered),
    "We notified the county that day, and raised the vacuum on extraction wells 7 and 8.",
  )
  made.survey.record(Spot(2, 3), :measured(4.6))
  made
}

fn take_readings(edit survey: Survey) {
  for (month, day_of_month, conditions) in visits {
    date = day(month, day_of_month)
    id = survey.add_visit(date)
    survey.update_visit(Visit { id, date, conditions })
  }

  for probe in probes {
    id = survey.add_probe(probe.name)
    survey.update_probe(Probe { id, name: probe.name, location: probe.location, zone: probe.zone })
    for index, word in probe.readings.words().list() {
      reading = methane.parse_reading(word) else panic("that isn't a reading")
      survey.record(Spot(id, index + 1), reading)
    }
  }
}

fn write_prose(edit made: Report) {
  made.write(:section(:summary), summary)
  made.write(
    :section(:visits),
    "The meter was calibrated before each visit, and each probe was purged until it read steadily. We took [readings taken] and missed [readings missed].",
  )
  made.write(
    :section(:probes),
    "Each probe is described below, in order round the site from the north gate.",
  )
  for index, note in notes { made.write(:probe(index + 1), note) }
  made.write(
    :section(:follow_up),
    "The permit calls for action and a recheck after any reading over a limit.",
  )
}

fn day(month: Int, day_of_month: Int) -> Date {
  Date.of(2026, month, day_of_month) else panic("that isn't a date")
}
