// The small methane charts in the report's margin.
import ./bars { Bar }
import ./calendar
import ./cells { Cell }
import ./citations
import ./desk
import ./follow_up { FollowUp }
import ./labels { Area, Label }
import ./landfill { Probe }
import ./methane { Percent, Reading, percent }
import ./plot { full_scale }

data Point { label: Text, reading: Reading }

fn point(cell: Cell) -> Point {
  Point { label: calendar.short_date(cell.date), reading: cell.reading }
}

// These are in the units of the charts' viewBox, which is 192 wide.
const plot_width = 158.0
const plot_height = 48.0
const baseline = 66.0
const bar_start = 48.0
const bar_room = 104.0

// With more points than this, their labels would run together.
const most_labeled = 4

// The room for a crowded chart's number, with some to spare for a wide font. Its decimal point
// takes half a digit's.
const digit_width = 6.0
const number_height = 12.0

fn x_of(index: Int, count: Int) -> F64 { (F64(index) + 0.5) * plot_width / F64(count) }

fn y_of(height: Int) -> F64 { baseline - plot_height * F64(height) / F64(full_scale) }

// A number goes above its point, and stays to the left of the limit's.
fn label_for(index: Size, level: Percent, x: F64, y: F64, is_wanted: Bool) -> Label {
  width = digit_width * (F64(methane.digits(level).size) - 0.5)
  right = min(x + width / 2, plot_width + 3)
  Label {
    index,
    level,
    area: Area { left: right - width, right, top: y - 4 - number_height, bottom: y - 4 },
    dot: Area { left: x, right: x, top: y, bottom: y },
    is_wanted,
  }
}

fn numbers_for(points: [Point], heights: [Int?], limit: Percent) -> List<Label> {
  var all = List<Label>()
  for index, shown in points {
    :measured(level) = shown.reading else continue
    height = heights[index] else panic("a reading with a number has a height")
    is_wanted = points.size <= most_labeled or level > limit
    all.push(label_for(index, level, x_of(index, points.size), y_of(height), is_wanted))
  }

  labels.to_print(all)
}

view Trend(title: Str, points: List<Point>, limit: Percent) {
  drawn = plot.plot(points.map(it => it.reading), limit)
  numbers = numbers_for(points, drawn.heights, limit)
  count = points.size
  limit_y = y_of(drawn.limit_height)
  said = points.map(it => "{it.label}, {it.reading.in_words()}").join("; ")

  <svg
    class="trend"
    class.crowded={count > most_labeled}
    viewBox="0 0 192 82"
    role="img"
    aria-label="{title}: {said}"
  >
    <line class="axis" x1="0" x2={plot_width} y1={baseline} y2={baseline}/>
    <line class="limit" x1="0" x2={plot_width} y1={limit_y} y2={limit_y}/>
    <text class="limit-label" x={plot_width + 4} y={limit_y + 3}>{percent(limit)}</text>
    for index in 1..count {
      if drawn.heights[index - 1] is some(from) and drawn.heights[index] is some(to) {
        <line
          class="stroke"
          x1={x_of(index - 1, count)}
          y1={y_of(from)}
          x2={x_of(index, count)}
          y2={y_of(to)}
        />
      }
    }
    for index, shown in points key index {
      x = x_of(index, count)
      <g class.over={shown.reading.is_over(limit)} class.inner={0 < index < count - 1}>
        if drawn.heights[index] is some(height) {
          <circle cx={x} cy={y_of(height)} r="3"/>
          if numbers.first_where(it => it.index == index) is some(number) {
            <text class="value" x={(number.area.left + number.area.right) / 2} y={y_of(height) - 7}>
              {shown.reading.as_typed()}
            </text>
          }
        } else {
          <rect class="gap" x={x - 6} y={baseline - plot_height} width="12" height={plot_height}/>
          <text class="unread" x={x} y={baseline - plot_height / 2}>"unread"</text>
        }
        <text class="date" x={x} y={baseline + 14}>{shown.label}</text>
      </g>
    }
  </svg>
}

pub view ProbeTrend(probe: Probe) {
  <Trend
    title={probe.name}
    points={citations.cells_in(desk.survey, :probe(probe.id)).map(point)}
    limit={desk.survey.limits.of(probe.zone)}
  />
}

pub view RecheckTrend(item: FollowUp) {
  if item.rechecks.is_empty() { return }

  points = ([item.cell] + item.rechecks).map(point)

  <Trend title={item.cell.probe} points={points} limit={item.cell.limit}/>
}

// A bar for each probe's highest reading, all on one scale.
pub view Peaks() {
  drawn = bars.bars(desk.survey)

  if drawn.is_empty() { return }

  <figure class="peaks">
    <svg viewBox="0 0 192 {drawn.size * 17}" role="img" aria-label="Each probe's highest reading">
      for row, bar in drawn key row { <Peak bar={bar} y={row * 17 + 8}/> }
    </svg>
    <figcaption>"Each probe’s highest, with a tick at its limit."</figcaption>
  </figure>
}

view Peak(bar: Bar, y: Int) {
  limit_x = bar_start + width_of(bar.tick)

  <g class.over={bar.length is some(length) and length > bar.tick}>
    <text
      class="name"
      x={bar_start - 6}
      y={y + 4}
      textLength={squeezed(bar.name)}
      lengthAdjust="spacingAndGlyphs"
    >
      {bar.name}
    </text>
    if bar.length is some(length) {
      <rect class="bar" x={bar_start} y={y - 4} width={width_of(length)} height="8"/>
    }
    <line class="tick" x1={limit_x} x2={limit_x} y1={y - 7} y2={y + 7}/>
    <text class="peak" x="192" y={y + 4}>{bar.peak.map(percent) else "unread"}</text>
  </g>
}

fn width_of(length: Int) -> F64 { bar_room * F64(length) / F64(full_scale) }

// A long name is narrowed, so that it stays clear of the text beside the margin.
fn squeezed(name: Str) -> Int? {
  if name.char_count() > 11 { 68 } else { none }
}
