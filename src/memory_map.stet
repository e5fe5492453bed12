// Reads /proc/PID/smaps, and works out which files the process may have loaded.
must only panic explicitly

import system
import ./loading { Signs }

// Identifies a file whatever it's called. The device is encoded as `stat` gives it.
pub data FileId { device: Int, inode: Int }

// One private mapping of a file.
pub data Mapping {
  id: FileId,
  name: Text,  // as the kernel prints it, so it may end with " (deleted)"
  is_executable: Bool,
  has_written_pages: Bool = false,  // the process has its own copy of a page, as after relocation
  was_writable: Bool = false,       // even if it has been made read-only since
}

// A file, with all of its mappings taken together.
pub data MappedFile { id: FileId, name: Text, other_names: List<Text>, signs: Signs }

pub data MalformedMap { line_number: Int }

// Returns the private mappings of files. A loader never makes a shared one.
pub fn parse(smaps: [u8]) -> List<Mapping> {
  var mappings = List<Mapping>(), is_in_mapping = false, line_number = 0
  for line in smaps.split('\n') {
    line_number += 1
    if line.is_empty() { continue }

    var fields = Fields { rest: line }
    label = fields.next()
    if not label.ends_with(":") {
      (mapping, is_private) = parse_heading(edit fields) else fail MalformedMap { line_number }
      is_in_mapping = is_private and mapping.name.starts_with("/")
      if is_in_mapping { mappings.push(mapping) }
    } else if is_in_mapping and (label == "Anonymous:".bytes or label == "Swap:".bytes) {
      kilobytes = fields.next().to_u64() else fail MalformedMap { line_number }
      if kilobytes > 0 and edit mappings.last() is some(last) { last.has_written_pages = true }
    } else if is_in_mapping and label == "VmFlags:".bytes {
      // The kernel accounts for a private mapping that may be written, and goes on doing so.
      is_accounted = fields.rest.words().any(flag => flag == "ac".bytes)
      if is_accounted and edit mappings.last() is some(last) { last.was_writable = true }
    }
  }

  mappings
}

// Reads what follows a mapping's addresses, such as `r-xp 00026000 fe:00 326269   /lib/libc.so.6`.
// Also returns whether the mapping is private.
fn parse_heading(edit fields: Fields) -> (Mapping, Bool)? {
  [_, _, execute, sharing] = fields.next() else return none
  _offset = fields.next()
  device = try parse_device(fields.next(), 16)
  inode = try fields.next().to_u64()
  mapping = Mapping {
    id: FileId { device, inode: Int.wrap(inode) },  // `stat` gives the same 64 bits as an Int.
    name: system.decode_file_name(fields.rest),
    is_executable: execute == 'x',
  }

  (mapping, sharing == 'p')
}

// The part of a line that's left to read.
type Fields { rest: [u8] }

fn Fields.next(edit self) -> [u8] {
  (field, after) = @rest.cut(' ')
  @rest = (after else []).trim_start()
  field
}

// Reads MAJOR:MINOR, and encodes it as C's `makedev` does. The kernel has 12 and 20 bits for them.
pub fn parse_device(text: [u8], radix: Int) -> Int? {
  require radix == 10 or radix == 16

  (major_digits, minor_digits) = text.cut(':')
  major = try major_digits.parse_digits(radix)
  minor = try (try minor_digits).parse_digits(radix)
  if major > 0xfff or minor > 0xfffff { return none }
  minor % 0x100 + major * 0x100 + minor / 0x100 * 0x10_0000
}

// Returns the files that a loader may have loaded, in the order of their addresses.
pub fn loaded_files(mappings: [Mapping]) -> List<MappedFile> {
  // One file counts once, however often it's mapped and whatever it's called.
  claim every i in 0..result.size {
    every j in 0..i { result[i].id != result[j].id }
  }

  // No file with code in the process is lost, and none is made up.
  claim every mapping in mappings {
    if mapping.is_executable {
      any file in result { file.id == mapping.id }
    }
  }

  // Nor is one that's mapped in segments, even if it has been truncated and has no written pages.
  claim every writable in mappings {
    every other in mappings {
      if writable.id == other.id and writable.was_writable and not other.was_writable {
        any file in result { file.id == writable.id }
      }
    }
  }

  claim every file in result {
    any mapping in mappings { mapping.id == file.id }
  }

  read_only = Set.of(mappings.filter(each => not each.was_writable).map(each => each.id))
  var files = List<MappedFile>()
  for mapping in mappings {
    if signs_of(mapping, read_only).has_any() and not files.any(file => file.id == mapping.id) {
      files.push(whole_file(mapping, mappings, read_only))
    }
  }

  files
}

// `read_only` has the files of which some mapping was never writable.
fn signs_of(mapping: Mapping, read_only: Set<FileId>) -> Signs {
  Signs {
    has_code: mapping.is_executable,
    has_written_pages: mapping.has_written_pages,
    has_segments: mapping.was_writable and read_only.has(mapping.id),
  }
}

fn whole_file(first: Mapping, mappings: [Mapping], read_only: Set<FileId>) -> MappedFile {
  var other_names = List<Text>(), signs = Signs {}
  for mapping in mappings {
    if mapping.id != first.id { continue }
    if mapping.name != first.name { other_names.push_unique(mapping.name) }
    signs = signs.union(signs_of(mapping, read_only))
  }

  MappedFile { id: first.id, name: first.name, other_names, signs }
}

// Returns every path that the file's names could stand for. The kernel writes a line break as \012
// and adds " (deleted)" to a removed name, but a real name may contain either.
pub fn MappedFile.possible_paths(self) -> List<Text> {
  var paths = List<Text>()
  for name in [@name] + @other_names {
    for path in [name[..], name.trim_suffix(" (deleted)")] {
      paths.push_unique(path)
      paths.push_unique(path.replace(`\012`, "\n"))
    }
  }

  paths
}
