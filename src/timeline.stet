// Follows the times of one file's rows.
import ./calendar { Calendar, Instants }
import ./rows { BadLine, Row }

pub data Timeline { previous_instant: Int = Int.min_value() }

// The instant in the middle of each row's interval. A row goes in the slot that holds its middle,
// so a logger's clock can be a little early or late.
pub fn Timeline.middles(edit self, ward_calendar: Calendar, rows: [Row]) -> List<Int> {
  var middles = List<Int>(), known: (Int, Bool)? = none, shift = Instants { earlier: 0, later: 0 }
  middles.reserve(rows.size)
  for row in rows {
    // Clocks change on a whole minute, so the zone is only asked once in each.
    ms = row.stamp.ms
    minute = (ms.floor_div(60_000), row.stamp.has_offset)
    if known != minute {
      instants = ward_calendar.instants(row.stamp) catch e {
        fail BadLine { line: row.line, message: e.message }
      }

      shift = Instants { earlier: instants.earlier - ms, later: instants.later - ms }
      known = minute
    }

    // In the hour that's repeated, the second pass begins where the file's times go back.
    is_second_pass = ms + shift.earlier < @previous_instant
    @previous_instant = ms + if is_second_pass { shift.later } else { shift.earlier }
    middles.push(@previous_instant + ward_calendar.interval_ms / 2)
  }

  middles
}
