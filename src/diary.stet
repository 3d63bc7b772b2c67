// The diary of cart rounds, cleaning and deliveries.
import csv
import unicode
import ./calendar { Calendar, Night }
import ./rows { BadLine }
import ./spans { Span, covers }
import ./survey { Survey }

pub type Diary {
  pub readonly activities: List<Text> = [],
  pub readonly unknown_meters: List<Text> = [],  // Entries at these are left out.
  pub readonly has_steady_column: Bool = false,  // Without it, every entry counts as marked.
  entries: List<Entry> = [],
}
  claim every entry in @entries {
    entry.activity < @activities.size and entry.start < entry.end
  }

// The instants include the margin. An entry with no meter applies to all of them. It's marked if
// its `steady` cell says yes, and then it can make a disturbance of a long noise.
type Entry { activity: Size, meter: Size?, start: Int, end: Int, is_marked: Bool }

// The part of one meter's night that's around one diary entry.
pub data Window { activity: Size, span: Span, is_marked: Bool }

data Line { start: Text, end: Text, activity: Text, meter: Text?, steady: Text? }
Line is csv.Csv

pub fn Diary.empty() -> Diary { Diary {} }

pub fn parse(text: Str, ward: Survey, margin_ms: Size) -> Diary {
  var reader = csv.named_reader(text, ',')
  reader.rename_columns(name => unicode.trim(name).lower_ascii())
  if not ["start", "end", "activity"].all(name => reader.names.has(name)) {
    fail BadLine { line: 1, message: "expected the columns start, end and activity" }
  }

  var diary = Diary { has_steady_column: reader.names.has("steady") }
  while reader.next() {
    if reader.row.all(cell => cell.is_blank()) { continue }
    line = reader.decode<Line>(csv.RecordOptions {
      allow_missing: ["meter", "steady"],
      trim_cells: true,
    })

    diary.add(line, ward, margin_ms) catch e {
      fail BadLine { line: reader.line, message: e.message }
    }
  }

  diary
}

type BadEntry { message: Text }

fn Diary.add(edit self, line: Line, ward: Survey, margin_ms: Size) {
  start = instant(line.start, ward.calendar)
  end = instant(line.end, ward.calendar)
  if end < start {
    fail BadEntry { message: "the activity ends before it starts" }
  }

  label = unicode.trim(line.activity)
  if label.is_empty() { fail BadEntry { message: "the activity has no name" } }

  is_marked = not @has_steady_column or is_yes(line.steady else "")
  var meter: Size? = none
  meter_name = unicode.trim(line.meter else "")
  if not meter_name.is_empty() {
    meter = ward.find_meter(meter_name)
    if meter is none {
      _ = @unknown_meters.push_unique(meter_name)
      return
    }
  }

  key = unicode.name_key(label)
  activity = @activities.find_where(name => unicode.name_key(name) == key) else @activities.size
  if activity == @activities.size { @activities.push(label) }

  // An entry with no length still covers the moment at which it happened.
  @entries.push(Entry {
    activity,
    meter,
    start: start - margin_ms,
    end: max(end, start + 1) + margin_ms,
    is_marked,
  })
}

fn is_yes(cell: Str) -> Bool {
  match unicode.trim(cell).lower_ascii() {
    "yes" => true
    "no" | "" => false
    else => fail BadEntry { message: "steady has to be yes, no or empty" }
  }
}

fn instant(text: Str, ward_calendar: Calendar) -> Int {
  stamp = calendar.parse_stamp(text)
    else fail BadEntry { message: "expected a time such as 2027-01-04 22:00" }
  instants = ward_calendar.instants(stamp) catch e { fail BadEntry { message: e.message } }
  if instants.earlier != instants.later {
    fail BadEntry {
      message: "the clocks showed that time twice, so give it an offset, such as +01:00",
    }
  }

  instants.earlier
}

// A slot is in one of an activity's windows exactly if the diary has it going on there and then.
// It's in a marked window exactly if a marked entry is.
pub spec fn Diary.has_windows(self, night: Night, meter: Size, windows: [Window]) -> Bool {
  (every window in windows {
    window.activity < @activities.size and window.span.end <= night.slots
  })
    and (every activity in 0..@activities.size {
      every slot in 0..night.slots {
        (any window in windows { window.activity == activity and window.span.has(slot) })
          == any entry in @entries {
            entry.activity == activity and entry.is_at(night, meter, slot)
          }
      }
    })
    and every slot in 0..night.slots {
      (any window in windows { window.is_marked and window.span.has(slot) })
        == @is_marked_at(night, meter, slot)
    }
}

spec fn Entry.is_at(self, night: Night, meter: Size, slot: Int) -> Bool {
  (@meter is none or @meter == meter) and night.slot_meets(slot, @start, @end)
}

pub fn Diary.windows(self, night: Night, meter: Size) -> List<Window> {
  claim @has_windows(night, meter, result)
  claim every window in result { window.span.start < window.span.end }

  var windows = List<Window>()
  for entry in @entries {
    if entry.meter is some(only) and only != meter { continue }
    if night.slots_between(entry.start, entry.end) is some(span) {
      windows.push(Window { activity: entry.activity, span, is_marked: entry.is_marked })
    }
  }

  windows
}

pub spec fn Diary.is_marked_at(self, night: Night, meter: Size, slot: Int) -> Bool {
  any entry in @entries { entry.is_marked and entry.is_at(night, meter, slot) }
}

// The time around the entries that are marked `yes`.
pub fn Diary.marked_time(self, night: Night, meter: Size) -> List<Span> {
  claim every slot in 0..night.slots { covers(result, slot) == @is_marked_at(night, meter, slot) }

  @windows(night, meter).filter(window => window.is_marked).map(window => window.span)
}
