// The fast path. Nearly every row is like the one before it, apart from its minutes, its seconds
// and its levels. This takes just those rows, and leaves anything else, and every mistake, to
// `add_line`.
part of rows

// The positions in 2027-01-04 22:00:00.
const minutes_at = 14
const seconds_at = 17
const time_size = 19

// What the rows of one hour have in common.
type Pattern {
  front: u64,    // the bytes 2027-01-
  back: u64,     // the bytes 1-04 22:
  offset: [u8],  // what follows the seconds, such as +01:00
  hour: Stamp,
}

// `line` has been parsed in full, and `stamp` is its time.
fn Pattern.of(line: [u8], stamp: Stamp) -> Pattern? {
  (ms, end) = try read_past_hour(line, 0)
  comma = try line.find(',')
  if comma < end or line[minutes_at - 1] != ':' { return none }
  if line[..minutes_at].ends_with("24:") { return none }  // 24:00:00 is a time, but 24:00:01 isn't.
  Pattern {
    front: line.load_le64(0),
    back: line.load_le64(minutes_at - 8),
    offset: line[end..comma],
    hour: Stamp { ..stamp, ms: stamp.ms - ms },
  }
}

// Adds lines for as long as they fit the pattern, and returns where the first other line starts.
fn Batch.add_lines_like(edit self, pattern: Pattern, text: [u8], from: Size, meters: Size) -> Size {
  var at = from
  while @add_line_like(pattern, text, at, meters) is some(next) { at = next }
  @levels.truncate(@rows.size * meters)  // That line may have fitted in part.
  at
}

inline fn Batch.add_line_like(
  edit self,
  pattern: Pattern,
  text: [u8],
  start: Size,
  meters: Size,
) -> Size? {
  (ms, end) = try read_past_hour(text, start)
  if text.load_le64(start) != pattern.front
      or text.load_le64(start + minutes_at - 8) != pattern.back {
    return none
  }

  var at = end
  for byte in pattern.offset {
    if text.get(at) != byte { return none }
    at += 1
  }

  for _ in 0..meters {
    (level, size) = try read_level(try text.le64(at))
    @levels.push(level)
    at += size
  }

  if text.get(at) == '\r' { at += 1 }
  if text.get(at) != '\n' { return none }
  @lines += 1
  @rows.push(Row { stamp: Stamp { ..pattern.hour, ms: pattern.hour.ms + ms }, line: @lines })
  at + 1
}

// Reads the minutes, seconds and any fraction of the time at `start`. Returns them as milliseconds,
// and where they end.
inline fn read_past_hour(text: [u8], start: Size) -> (Int, Size)? {
  if start + time_size >= text.size or text[start + seconds_at - 1] != ':' { return none }
  var ms = try below_sixty(text, start + minutes_at) * 60_000
    + try below_sixty(text, start + seconds_at) * 1000
  var at = start + time_size
  if text[at] != '.' { return (ms, at) }

  at += 1
  var scale = 100
  while at < text.size and text[at].is_digit() {
    ms += Int(text[at] - '0') * scale
    scale /= 10
    at += 1
  }

  digits = at - (start + time_size + 1)
  if 1 <= digits <= 9 { (ms, at) } else { none }
}

// A byte below '0' wraps to a large number, so one comparison tests for a digit.
inline fn digit_value(byte: u8) -> Int { Int(byte -% '0') }

inline fn below_sixty(text: [u8], at: Size) -> Int? {
  (tens, ones) = (digit_value(text[at]), digit_value(text[at + 1]))
  if tens < 6 and ones < 10 { tens * 10 + ones } else { none }
}

// Reads a comma and a level with up to two decimals from eight bytes, and says how many it used. If
// the cell goes on, the caller won't find the comma or the newline that it needs next.
inline fn read_level(word: u64) -> (Level, Size)? {
  claim if result is some((level, size)) {
    1 <= size <= 7
      and word.le_bytes()[0] == ','
      and parse_level(word.le_bytes()[1..size]) == level
      and every at in 1..size { word.le_bytes()[at] is '0'..='9' | '.' }
  }

  // The usual cell is ",dd.d". The xor leaves each digit's value in its byte, and 0 for the marks.
  // Adding 6 then carries into a digit's high half only if it's over 9.
  values = (word ^ 0x30_2e_30_30_2c) & 0xff_ff_ff_ff_ff
  if ((values | (values + 0x06_00_06_06_00)) & 0xf0_ff_f0_f0_ff) == 0
      and not u8.wrap(word >> 40).is_digit() {
    proof level_with_two_digits(word.le_bytes()[1..5])
    prove (values >> 8) & 15 == digit(word.le_bytes()[1..5], 0)
    prove (values >> 16) & 15 == digit(word.le_bytes()[1..5], 1)
    return (
      i16(((values >> 8) & 15) * 1000 + ((values >> 16) & 15) * 100 + ((values >> 32) & 15) * 10),
      5,
    )
  }

  bytes = word.le_bytes()
  if bytes[0] != ',' { return none }
  var at: Size = 1, hundredths = 0
  while at < 4 and bytes[at].is_digit() {
    invariant hundredths == value_of_digits(bytes[1..at], 10) * 100

    hundredths = hundredths * 10 + digit_value(bytes[at]) * 100
    at += 1
  }

  spec point = at - 1
  if at > 1 and bytes[at] == '.' and bytes[at + 1].is_digit() {
    hundredths += digit_value(bytes[at + 1]) * 10
    at += 2
    if bytes[at].is_digit() {
      hundredths += digit_value(bytes[at])
      at += 1
    }
  }

  proof short_level(bytes[1..at], point)
  (try Level.of(hundredths), at)
}
