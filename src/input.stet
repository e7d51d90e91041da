// Reads a file or standard input by lines.
import cli
import io
import ./ending { Status }

const byte_order_mark = "\u{feff}"

pub type Line { pub readonly number: Int, pub readonly has_ending: Bool, bytes: List<u8> }

// Leaves out a byte-order mark and the spaces at either end. Returns none if that's all there is.
pub fn Line.content(self) -> [u8]? {
  trimmed = (@bytes.strip_prefix(byte_order_mark) else @bytes[..]).trim()
  if trimmed.is_empty() { none } else { trimmed }
}

pub fn Line.complain(self, problem: Str) -> Status {
  ending.complain(:bad_input, "line {@number}: {problem}")
}

pub type Lines { reader: io.Reader, count: Int = 0 }

// Reads standard input if there's no file.
pub fn Lines.open(file: cli.File?) -> Lines { Lines { reader: io.reader_or_stdin(file?.path()) } }

// Whether `read` can return the next line without asking for more input.
pub fn Lines.is_next_ready(self) -> Bool { @reader.buffered().has('\n') }

// Returns none at the end of the input.
pub fn Lines.read(edit self) -> Line? {
  start = @reader.position()
  bytes = try @reader.read_until('\n')
  @count += 1
  Line { number: @count, has_ending: @reader.position() - start > bytes.size, bytes }
}
