// Reads the log that the loader writes under LD_DEBUG=bindings.
must only panic explicitly

import io
import system

// One of the loaded files that were read, or else a path as the log spells it.
pub type Place = file(Size) | unread(Text)

// The loader looked a name up for `asker`, with this tag, and found it in `target`.
pub data Binding { asker: Place, target: Place, tag: Text? = none }

// One process's bindings, by name.
pub type Bindings = Map<Text, List<Binding>>

// `binds_now` is whether the process has LD_BIND_NOW, so that no call is still to be bound.
pub data BindingLog { bindings: Bindings, binds_now: Bool }

pub type Problem = unreadable(io.Error) | has_no_binding(path: Text, pid: Int)

pub fn Problem.message(self) -> Text {
  match self {
    :unreadable(failure) => failure.unquoted()
    :has_no_binding(path, pid) => "{path}: no line is a binding that process {pid} made"
  }
}

pub type LogFile { reader: io.Reader }

pub fn open(path: Path) -> LogFile {
  {
    var reader = io.reader(path)
    _ = reader.fill(1)  // A folder can be opened, and only fails now.
    LogFile { reader }
  } catch e {
    fail Problem.unreadable(e)
  }
}

// `file_at` returns the file that a path in the log leads to, if that file was read.
pub fn LogFile.read(take self, pid: Int, file_at: fn(Str) -> Size?) -> Bindings {
  var reader = take @reader, bindings = Bindings(), places = Map<List<u8>, Place>()
  while next_whole_line(edit reader) is some(bytes) {
    line = parse_line(bytes) else continue
    if Int.of(line.pid) != pid { continue }

    binding = Binding {
      asker: place_of(line.asker, edit places, file_at),
      target: place_of(line.target, edit places, file_at),
      tag: line.tag.map(tag => system.decode_file_name(tag)),
    }

    bindings.get_or_insert(system.decode_file_name(line.name), []).push(binding)
  }

  if bindings.is_empty() { fail Problem.has_no_binding(reader.name, pid) }
  bindings
}

// The process may be partway through a line, which could then pass for one with no tag.
fn next_whole_line(edit reader: io.Reader) -> List<u8>? {
  start = reader.position()
  line = try (reader.read_until('\n') catch e { fail Problem.unreadable(e) })
  if reader.position() - start > line.size { line } else { none }
}

// A million lines may have only a few paths, so each is followed just once.
fn place_of(spelling: [u8], edit known: Map<List<u8>, Place>, file_at: fn(Str) -> Size?) -> Place {
  known.get_or_insert_by(spelling, () => {
    path = system.decode_file_name(spelling)
    if file_at(path) is some(index) { Place.file(index) } else { Place.unread(path) }
  })
}

// What a line says, in the log's own spelling.
data Line { pid: u64, asker: [u8], target: [u8], name: [u8], tag: [u8]? }

// Takes a line without its newline, such as this one, which has a tab after the id:
//
//     4242:  binding file ./driver.so [0] to /app/libz.so.1 [0]: normal symbol `inflate' [V1]
fn parse_line(line: [u8]) -> Line? {
  (id, some(message)) = line.cut_bytes(":\tbinding file ") else return none
  pid = try id.trim_start().to_u64()
  (asker, after_asker) = try cut_file(message, " to ")
  (target, after_target) = try cut_file(after_asker, ": ")
  symbol = try (after_target.strip_prefix("normal symbol `")
    else after_target.strip_prefix("protected symbol `"))

  // The loader writes a line's end separately, so another thread's line can land in the middle.
  if symbol.has('\t') { return none }
  if symbol.strip_suffix("'") is some(name) { return Line { pid, asker, target, name, tag: none } }

  (name, some(rest)) = symbol.cut_bytes("' [") else return none
  Line { pid, asker, target, name, tag: try rest.strip_suffix("]") }
}

// Splits `PATH [NAMESPACE]` from what follows the separator. A path may have brackets of its own.
fn cut_file(text: [u8], separator: Str) -> ([u8], [u8])? {
  for at, byte in text {
    if byte != ']' { continue }
    rest = text[at + 1..].strip_prefix(separator) else continue
    (before, some(namespace)) = text[..at].cut_last('[') else continue
    if namespace.parse_digits(10) is not none and before.strip_suffix(" ") is some(path) {
      return (path, rest)
    }
  }

  none
}
