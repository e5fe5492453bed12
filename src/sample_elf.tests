// Writes small ELF files for tests. It shares no code or constant with the reader.
import ./elf { Library, Lookup }

pub data Layout {
  is_64_bit: Bool = true,
  has_gnu_hash: Bool = true,
  tag_source: TagSource = :itself,
  program_sign: ProgramSign = :pie_flag,
}

// What shows that a file is a program, if it is one.
pub type ProgramSign = fixed_address | pie_flag | debug_entry

// Which files define the tags that the exports have.
pub type TagSource = itself | one_library | a_library_each

const base_address = 0x40_0000
const headers_size = 256

type Writer {
  layout: Layout,
  body: List<u8> = [],
  strings: List<u8> = [0],
  dynamic: List<(Int, Int)> = [],
}

fn Writer.offset(self) -> Int { headers_size + @body.size }

fn Writer.halves(edit self, numbers: [Int]) {
  for n in numbers { @body.put_le16(u16(n)) }
}

fn Writer.words(edit self, numbers: [Int]) {
  for n in numbers { @body.put_le32(u32(n)) }
}

fn Writer.addresses(edit self, numbers: [Int]) {
  for n in numbers {
    if @layout.is_64_bit { @body.put_le64(u64(n)) } else { @body.put_le32(u32(n)) }
  }
}

fn Writer.string(edit self, text: Str) -> Int {
  offset = @strings.size
  @strings.extend(text)
  @strings.push(0)
  offset
}

fn Writer.name_entry(edit self, code: Int, name: Str) {
  offset = @string(name)
  @dynamic.push((code, offset))
}

fn Writer.start_table(edit self, code: Int) { @dynamic.push((code, base_address + @offset())) }

pub fn build(library: Library, layout: Layout = Layout {}) -> List<u8> {
  var writer = Writer { layout }, segments = List<Segment>()
  if library.interpreter is some(path) {
    segments.push(Segment { kind: 3, offset: writer.offset(), size: path.size + 1 })
    writer.body.extend(path)
    writer.body.push(0)
  }

  for name in library.needed { writer.name_entry(1, name) }
  if library.soname is some(name) { writer.name_entry(14, name) }
  if library.rpath is some(path) { writer.name_entry(15, path) }
  if library.runpath is some(path) { writer.name_entry(29, path) }

  sign = if library.is_program { some(layout.program_sign) } else { none }
  writer.dynamic.push((0x6fff_fffb, if sign == :pie_flag { 0x800_0001 } else { 1 }))
  if sign == :debug_entry { writer.dynamic.push((21, 0)) }

  writer.symbol_tables(library)
  writer.start_table(5)
  writer.dynamic.push((10, writer.strings.size))
  writer.body.extend(writer.strings)

  start = writer.offset()
  for (code, value) in copy writer.dynamic { writer.addresses([code, value]) }
  writer.addresses([0, 0])
  segments.push(Segment { kind: 2, offset: start, size: writer.offset() - start })
  segments.push(Segment { kind: 1, offset: 0, size: writer.offset() })
  headers(if sign == :fixed_address { 2 } else { 3 }, segments, layout) + writer.body
}

fn Writer.symbol_tables(edit self, library: Library) {
  exported = library.exports.map(export => Lookup { name: export.name, tag: export.tag })
  undefined: List<Lookup> =
    [Lookup { name: "" }] + library.lookups.filter(each => not exported.has(each))
  @start_table(6)
  for each in undefined {
    @symbol(each.name, binding: if each.name == "" { 0 } else { 1 }, section: 0)
  }

  for export in library.exports {
    @symbol(export.name, binding: if export.is_weak { 2 } else { 1 }, section: 9)
  }

  @hash_table(undefined.size, exported.size)
  symbols = undefined + exported
  @versions(symbols)
  @relocations(library.lookups.filter_map(each => symbols.find(each)))
}

fn Writer.symbol(edit self, name: Str, binding: Int, section: Int) {
  offset = @string(name)
  @words([offset])
  if not @layout.is_64_bit { @addresses([0x1000, 1]) }
  @halves([binding * 16 + 2, section])
  if @layout.is_64_bit { @addresses([0x1000, 1]) }
}

// The table has one chain. Its hashes are left as zeros.
fn Writer.hash_table(edit self, undefined: Int, exported: Int) {
  if not @layout.has_gnu_hash {
    @start_table(4)
    @words([1, undefined + exported])
    return
  }

  @start_table(0x6fff_fef5)
  first = if exported == 0 { 0 } else { undefined }
  @words([1, max(first, 1), 1, 0])
  @addresses([0])
  @words([first])
  for index in 0..exported {
    @words([if index == exported - 1 { 1 } else { 0 }])
  }
}

fn Writer.versions(edit self, symbols: [Lookup]) {
  tags = Set.of(symbols.filter_map(symbol => symbol.tag)).keys()
  if tags.is_empty() { return }

  @start_table(0x6fff_fff0)
  @halves(symbols.map(symbol => 2 + (tags.find_where(tag => symbol.tag == tag) else -1)))
  match @layout.tag_source {
    :itself => @defined_tags(tags)
    :one_library => @needed_tags([tags])
    :a_library_each => @needed_tags(tags.map(tag => [tag]))
  }
}

fn Writer.needed_tags(edit self, by_library: [List<Text>]) {
  @start_table(0x6fff_fffe)
  var number = 2
  for position, tags in by_library {
    @halves([1, tags.size])
    @words([0, 16, if position == by_library.size - 1 { 0 } else { 16 + 16 * tags.size }])
    for index, tag in tags {
      offset = @string(tag)
      @halves([0, 0, 0, number])
      @words([offset, if index == tags.size - 1 { 0 } else { 16 }])
      number += 1
    }
  }
}

fn Writer.defined_tags(edit self, tags: [Text]) {
  @start_table(0x6fff_fffc)
  for index, tag in ["the file's own name"] + tags {
    offset = @string(tag)
    @halves([1, 0, index + 1, 1])
    @words([0, 20, if index == tags.size { 0 } else { 28 }, offset, 0])
  }
}

fn Writer.relocations(edit self, symbols: [Size]) {
  start = @offset()
  @start_table(23)
  for symbol in symbols {
    if @layout.is_64_bit {
      @addresses([0x2000, (symbol << 32) + 7, 0])
    } else {
      @addresses([0x2000, (symbol << 8) + 7])
    }
  }

  size = @offset() - start
  @dynamic.extend([(2, size), (20, if @layout.is_64_bit { 7 } else { 17 })])
}

data Segment { kind: Int, offset: Int, size: Int }

fn headers(kind: Int, segments: [Segment], layout: Layout) -> List<u8> {
  var writer = Writer { layout }
  (class, machine, size, row_size) = if layout.is_64_bit { (2, 62, 64, 56) } else { (1, 3, 52, 32) }
  writer.body = [0x7f, 'E', 'L', 'F', u8(class), 1, 1]
  writer.body.grow_to(16, 0)
  writer.halves([kind, machine, 1, 0])
  writer.addresses([0, size, 0])
  writer.halves([0, 0, size, row_size, segments.size, 0, 0, 0])
  for segment in segments {
    address = base_address + segment.offset
    writer.addresses([segment.kind, segment.offset, address, 0, segment.size, segment.size, 0])
    if not layout.is_64_bit { writer.words([0]) }
  }

  writer.body.grow_to(headers_size, 0)
  writer.body
}
