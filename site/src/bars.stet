// The summary's chart, which has a bar for each probe's highest and a tick at its limit.
import ./cells { Cell }
import ./citations { highest_in }
import ./landfill { Probe }
import ./methane { Percent }
import ./plot { is_to_scale, scaled }
import ./survey { Survey }

// `length` and `tick` run from 0 to `plot.full_scale`. A probe that was never read has no bar.
pub data Bar { name: Text, peak: Percent?, limit: Percent, length: Int?, tick: Int }

pub fn bars(survey: Survey) -> List<Bar> {
  claim result.size == survey.probes.size
  claim every at, probe in survey.probes { shows(result[at], probe, survey, top_of(survey)) }

  // The harms to rule out are a high reading that stops short of its tick, and a worse probe that
  // looks better than another.
  claim every bar in result {
    if bar.peak is some(peak) {
      bar.length is some(length) and (length > bar.tick) == (peak > bar.limit)
    }
  }

  claim every one in result {
    every other in result {
      if one.peak is some(low) and other.peak is some(high) and low < high {
        one.length is some(shorter) and other.length is some(longer) and shorter < longer
      }
    }
  }

  top = top_of(survey)
  survey.probes.map(probe => bar_of(probe, survey, top))
}

spec fn shows(bar: Bar, probe: Probe, survey: Survey, top: Percent) -> Bool {
  is_drawn = match bar.peak {
    some(peak) => bar.length is some(length) and is_to_scale(length, peak, top)
    none => bar.length is none
  }

  bar.name == probe.name
    and bar.peak == highest_in(survey, :probe(probe.id))
    and bar.limit == survey.limits.of(probe.zone)
    and is_drawn
    and is_to_scale(bar.tick, bar.limit, top)
}

fn bar_of(probe: Probe, survey: Survey, top: Percent) -> Bar {
  proved require survey.limits.of(probe.zone) <= top and is_at_least_every_reading(top, survey)
  claim shows(result, probe, survey, top)

  peak = highest_in(survey, :probe(probe.id))
  limit = survey.limits.of(probe.zone)
  Bar {
    name: probe.name,
    peak,
    limit,
    length: peak.map(level => scaled(level, top)),
    tick: scaled(limit, top),
  }
}

spec fn is_at_least_every_reading(top: Percent, survey: Survey) -> Bool {
  every cell: Cell {
    is_covered = survey.cells().has(cell) or survey.has_recheck_in_quarter(cell)
    if is_covered and cell.reading is :measured(level) { level <= top }
  }
}

fn top_of(survey: Survey) -> Percent {
  claim is_at_least_every_reading(result, survey)
  claim every probe in survey.probes { survey.limits.of(probe.zone) <= result }
  claim result == (highest_in(survey, :quarter) else 0)
    or any probe in survey.probes { survey.limits.of(probe.zone) == result }

  var top: Percent = highest_in(survey, :quarter) else 0
  for probe in survey.probes { top = max(top, survey.limits.of(probe.zone)) }

  top
}
