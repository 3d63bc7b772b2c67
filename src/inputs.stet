// Reads the files that the command line names.
import cores
import io
import streams
import system
import ./rows { BadLine, Batch }
import ./survey { Loader, Survey }

const batch_bytes = 1 << 18

type BatchReader { file: io.Reader, lines: streams.LineReader }

fn BatchReader.next(edit self) -> List<u8>? {
  has_lines = @lines.next(() => @file.next()) catch streams.LineTooLong(_) {
    panic("lines have no limit")
  }

  if has_lines { @lines.take_line_with_ending() } else { none }
}

// A batch doesn't know where in its file it begins, so a mistake waits its turn to be numbered.
type Parsed = batch(Batch) | bad(BadLine)

fn parse_batch(text: [u8], meters: Size) -> Parsed {
  batch = rows.parse(text, meters) catch bad { return :bad(bad) }
  :batch(batch)
}

// Streams a file into the survey. Batches are parsed on all cores, and added in order.
pub fn add_readings(take ward: Survey, path: Path) -> Survey {
  var file = io.reader(path)
  names = rows.parse_header(file.read_line() else [])
  (loaded, _) = cores.fold_stream(
    BatchReader { file, lines: streams.LineReader.new_batching(system.no_limit, batch_bytes) },
    BatchReader.next,
    :in_order,
    Loader(ward, names),
    text => parse_batch(text, names.size),
    (edit loader, take parsed) => match parsed {
      :batch(batch) => loader.add(batch)
      :bad(bad) => fail BadLine { ..bad, line: loader.lines + bad.line }
    },
  )

  loaded.finish()
}
