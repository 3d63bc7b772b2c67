// Finds the times at which one activity had a meter to itself.
import ./diary { Window }
import ./spans { Span }

// An unbroken run of slots that are around one activity, and around no other.
pub data Visit { activity: Size, span: Span }

spec fn is_alone(windows: [Window], activity: Int, slot: Int) -> Bool {
  (any window in windows { window.span.has(slot) }) and every window in windows {
    if window.span.has(slot) { window.activity == activity }
  }
}

spec fn Visit.is_right(self, windows: [Window]) -> Bool {
  @span.start < @span.end
    and every slot in @span.start..@span.end { is_alone(windows, @activity, slot) }
}

// The visits leave out no slot before `end` at which an activity is alone.
spec fn are_complete(visits: [Visit], windows: [Window], end: Int) -> Bool {
  every window in windows {
    every slot in window.span.start..min(window.span.end, end) {
      if is_alone(windows, window.activity, slot) {
        any visit in visits { visit.span.has(slot) }
      }
    }
  }
}

// They're in order of time, and no two could be joined.
spec fn are_separate(visits: [Visit]) -> Bool {
  every j in 0..visits.size {
    every i in 0..j {
      visits[i].span.end < visits[j].span.start
        or (visits[i].span.end == visits[j].span.start and visits[i].activity != visits[j].activity)
    }
  }
}

pub fn find(windows: [Window]) -> List<Visit> {
  claim every visit in result { visit.is_right(windows) }
  claim are_complete(result, windows, Int.max_value()) and are_separate(result)

  sorted = windows.sorted_by(window => window.span.start)
  var visits = List<Visit>(), reach = Reach {}
  for at, window in sorted {
    spec now = sorted.get(at)?.span.start else Int.max_value()

    invariant reach.is_of(sorted[..at])
    invariant every visit in visits { visit.is_right(windows) and visit.span.end <= now }
    invariant are_complete(visits, windows, now) and are_separate(visits)

    reach.add(window)

    // Until the next window begins, only the activity that goes on the longest can be alone.
    start = max(window.span.start, reach.others_end)
    end = if sorted.get(at + 1) is some(next) { min(next.span.start, reach.end) } else { reach.end }
    if start < end {
      add_or_join(edit visits, Visit { activity: reach.activity, span: Span { start, end } })
    }
  }

  visits
}

// Of the windows so far: the activity that ends last, when it does, and when all the others have.
data Reach { activity: Size = 0, end: Size = 0, others_end: Size = 0 }

spec fn Reach.is_of(self, windows: [Window]) -> Bool {
  (every each in windows {
    each.span.end <= @end and (each.activity == @activity or each.span.end <= @others_end)
  })
    and (@end == 0 or any each in windows { each.activity == @activity and each.span.end == @end })
    and (@others_end == 0
      or any each in windows { each.activity != @activity and each.span.end == @others_end })
}

fn Reach.add(edit self, window: Window) {
  if window.activity != @activity { @others_end = max(@others_end, min(@end, window.span.end)) }
  if window.span.end > @end { (@activity, @end) = (window.activity, window.span.end) }
}

fn add_or_join(edit visits: List<Visit>, more: Visit) {
  if edit visits.last() is some(last)
      and last.activity == more.activity
      and last.span.end == more.span.start {
    last.span = Span { start: last.span.start, end: more.span.end }
  } else {
    visits.push(more)
  }
}
