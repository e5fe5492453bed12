// An ELF file as its loader sees it: segments at addresses, and the dynamic section. Section
// headers aren't used, since a library runs without them. Only the parts that are asked for are
// read.
must only panic explicitly

import io

// The file isn't a little-endian ELF program or library.
pub data NotElf {}

pub table Damage | message: Str {
  truncated      | "a table is cut short"
  huge_number    | "an address or a size is impossibly large"
  bad_address    | "a table is outside its segments"
  missing_table  | "a table is missing"
  bad_string     | "a name is outside its string table"
  runaway_names  | "its names run into each other"
  bad_version    | "a symbol has a version that isn't defined"
}

pub table Class | word_size: Int | segment_size: Int | symbol_size: Int {
  elf32         | 4              | 32                | 16
  elf64         | 8              | 56                | 24
}

// The entries of the dynamic section that we use, named as in elf.h without DT_.
pub table Entry | code: u64 {
  needed        | 1
  pltrelsz      | 2
  hash          | 4
  strtab        | 5
  symtab        | 6
  rela          | 7
  relasz        | 8
  strsz         | 10
  soname        | 14
  rpath         | 15
  rel           | 17
  relsz         | 18
  pltrel        | 20
  debug         | 21
  jmprel        | 23
  runpath       | 29
  gnu_hash      | 0x6fff_fef5
  versym        | 0x6fff_fff0
  flags_1       | 0x6fff_fffb
  verdef        | 0x6fff_fffc
  verneed       | 0x6fff_fffe
}

const pt_load = 1
const pt_dynamic = 2
const pt_interp = 3
const et_exec = 2
const et_dyn = 3
const df_1_pie = 0x0800_0000

data Segment { kind: u32, offset: Size, address: Size, size: Size }

pub type Image {
  file: read io.File,
  kind: u16,
  segments: List<Segment>,
  dynamic: List<(u64, u64)>,
  pub readonly class: Class,
  pub readonly machine: u16,
}

pub fn u16_at(bytes: [u8], at: Int) -> u16 { bytes.le16(at) else fail Damage.truncated }
pub fn u32_at(bytes: [u8], at: Int) -> u32 { bytes.le32(at) else fail Damage.truncated }
pub fn to_size(number: Int) -> Size { Size.of(number) else fail Damage.huge_number }

// Takes the bytes as a row of addresses, and returns the one at `index`.
pub fn Class.word(self, bytes: [u8], index: u8) -> u64 {
  match self {
    :elf32 => u32_at(bytes, Int(index) * 4)
    :elf64 => bytes.le64(Int(index) * 8) else fail Damage.truncated
  }
}

fn Class.size_word(self, bytes: [u8], index: u8) -> Size {
  Size.of(@word(bytes, index)) else fail Damage.huge_number
}

pub fn open(file: io.File) -> Image {
  header = file.read_exact(0, 64) else fail NotElf {}
  class: Class = match header[..] {
    [0x7f, 'E', 'L', 'F', 1, 1, ..] => :elf32
    [0x7f, 'E', 'L', 'F', 2, 1, ..] => :elf64
    else => fail NotElf {}
  }

  kind = u16_at(header, 16)
  if kind != et_exec and kind != et_dyn { fail NotElf {} }

  segments = read_segments(file, class, header)
  dynamic = read_dynamic(file, class, segments)
  Image { file, kind, segments, dynamic, class, machine: u16_at(header, 18) }
}

fn read_segments(file: io.File, class: Class, header: [u8]) -> List<Segment> {
  (offset, count) = match class {
    :elf32 => (class.size_word(header, 7), u16_at(header, 44))
    :elf64 => (class.size_word(header, 4), u16_at(header, 56))
  }

  var segments = List<Segment>()
  rows = read_range(file, offset, Int(count) * class.segment_size)
  for row in rows.chunks(class.segment_size) {
    segments.push(Segment {
      kind: u32_at(row, 0),
      offset: class.size_word(row, 1),
      address: class.size_word(row, 2),
      size: class.size_word(row, 4),
    })
  }

  segments
}

fn read_dynamic(file: io.File, class: Class, segments: [Segment]) -> List<(u64, u64)> {
  segment = segments.first_where(each => each.kind == pt_dynamic) else return []
  var entries = List<(u64, u64)>()
  rows = read_range(file, segment.offset, segment.size)
  for row in rows.chunks(2 * class.word_size) {
    code = class.word(row, 0)
    if code == 0 { break }
    entries.push((code, class.word(row, 1)))
  }

  entries
}

fn read_range(file: io.File, offset: Int, size: Int) -> List<u8> {
  // A damaged size mustn't decide how much memory is allocated.
  if size > file.size() { fail Damage.truncated }
  file.read_exact(offset, size) else fail Damage.truncated
}

// Returns the bytes that are loaded at an address.
pub fn Image.bytes(self, address: Int, size: Int) -> List<u8> {
  (start, length) = (to_size(address), to_size(size))
  if length == 0 { return [] }
  for segment in @segments {
    if segment.kind == pt_load and 0 <= start - segment.address <= segment.size - length {
      return read_range(@file, segment.offset + start - segment.address, length)
    }
  }

  fail Damage.bad_address
}

pub fn Image.values(self, entry: Entry) -> List<Size> {
  var values = List<Size>()
  for (code, value) in @dynamic {
    if code == entry.code { values.push(Size.of(value) else fail Damage.huge_number) }
  }

  values
}

// If an entry is repeated, the last one wins, as it does for the loader.
pub fn Image.value(self, entry: Entry) -> Size? {
  var values = @values(entry)
  values.pop()
}

// Returns the table whose address and size these entries give, or nothing if there's no such table.
pub fn Image.table(self, address: Entry, size: Entry) -> List<u8> {
  start = @value(address) else return []
  @bytes(start, @value(size) else fail Damage.missing_table)
}

// Returns the path of the dynamic loader that the file names.
pub fn Image.interpreter(self) -> List<u8>? {
  segment = try @segments.first_where(each => each.kind == pt_interp)
  path = read_range(@file, segment.offset, segment.size)
  copy path[..path.find_or_end(0)]
}

// An interpreter is no sign of a program, since a library that can be run has one too.
pub fn Image.is_program(self) -> Bool {
  is_marked =
    @dynamic.any(((code, flags)) => code == Entry.flags_1.code and (flags & df_1_pie) != 0)

  // Older linkers don't mark a position-independent program, but give only programs a DT_DEBUG.
  @kind == et_exec or is_marked or (@has(:debug) and not @has(:soname))
}

fn Image.has(self, entry: Entry) -> Bool { @dynamic.any(((code, _)) => code == entry.code) }
