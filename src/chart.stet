// Draws all of the timelines on one time axis, so that a boost can be followed down a chain.
import unicode
import ./loans { Priority, Time }
import ./script { Script }
import ./timeline { Span, Timeline }

const max_columns = 60
const bars: List<Text> = ["▁", "▂", "▃", "▄", "▅", "▆", "▇", "█"]

pub fn draw(script: Script, timelines: [Timeline]) -> Text {
  step = script.end.ceil_div(max_columns)
  priorities = timelines.flat_map(each => each.spans.filter_map(span => span.state.priority()))
  levels = Set.of(priorities).keys().sorted()

  var rows = List<List<Text>>()
  for number, member in script.members {
    var line = ""
    for column in 0..script.end.ceil_div(step) {
      highest = highest_between(timelines[number].spans, column * step, (column + 1) * step)
      line.add(if highest is some(priority) { bar(priority, levels) } else { "×" })
    }

    rows.push(["  {member.name}", line])
  }

  "Priorities from 0 to {script.end} ms (the highest in each {step} ms, × if down)\n\n"
    + unicode.format_table(rows, [])
}

// Taking the highest means that no boost is too short to show. It's none if the process was down.
fn highest_between(spans: [Span], from: Time, to: Time) -> Priority? {
  first = spans.partition_point(span => span.from <= from) - 1
  end = spans.partition_point(span => span.from < to)
  spans[first..end].filter_map(span => span.state.priority()).max()
}

// The height goes by rank among the priorities that occur, since only their order matters.
fn bar(priority: Priority, levels: [Priority]) -> Str {
  if levels.size == 1 { return bars[0] }
  rank = levels.partition_point(level => level < priority)
  bars[rank * (bars.size - 1) / (levels.size - 1)]
}
