// Finds the times at which one activity had a meter to itself.
import ./diary { Window }
import ./spans { Span }

// An unbroken run of slots that are around one activity, and around no other.
pub data Visit { activity: Size, span: Span }

// The visits are in order of time.
pub fn find(windows: [Window]) -> List<Visit> {
  sorted = windows.sorted_by(window => window.span.start)
  var visits = List<Visit>(), reach = Reach {}
  for at, window in sorted {
    reach.add(window)

    // Until the next window begins, only the activity that goes on the longest can be alone.
    start = max(window.span.start, reach.others_end)
    end = if sorted.get(at + 1) is some(next) { min(next.span.start, reach.end) } else { reach.end }
    if start < end {
      add_or_join(edit visits, Visit { activity: reach.activity, span: Span { start, end } })
    }
  }

  visits
}

// Of the windows so far: the activity that ends last, when it does, and when all the others have.
data Reach { activity: Size = 0, end: Size = 0, others_end: Size = 0 }

fn Reach.add(edit self, window: Window) {
  if window.activity != @activity { @others_end = max(@others_end, min(@end, window.span.end)) }
  if window.span.end > @end { (@activity, @end) = (window.activity, window.span.end) }
}

fn add_or_join(edit visits: List<Visit>, more: Visit) {
  if edit visits.last() is some(last)
      and last.activity == more.activity
      and last.span.end == more.span.start {
    last.span = Span { start: last.span.start, end: more.span.end }
  } else {
    visits.push(more)
  }
}
