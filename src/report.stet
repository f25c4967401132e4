// Words the library's answers for a lab manager.
import unicode
import ./time_set { TimeSet }
import ./wall_clock { WallClock }

pub fn windows(starts: TimeSet, clock: WallClock) -> Text {
  if starts.spans.is_empty() {
    return "There is no start from which the protocol can finish.\n"
  }

  var rows: List<List<Text>> = [["Earliest start", "Latest start"]]
  for span in starts.spans {
    rows.push([clock.show(span.start), clock.show(span.end - 1)])
  }

  unicode.format_table(rows, [])
}
