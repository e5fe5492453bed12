// The dynamic symbol table, with its version tags and the relocations that refer to it.
part of elf

const stb_local = 0
const stb_global = 1
const stv_default = 0
const stv_protected = 3
const shn_undef = 0
const shn_abs = 0xfff1

// Linkers put these in any file, so they say nothing about which library it is.
const linker_names: Set<Text> = Set.of([
  "_init", "_fini", "_start", "_etext", "_edata", "_end", "__end__", "__bss_start", "__bss_start__",
  "__bss_end__", "_bss_end__", "__data_start", "data_start", "_DYNAMIC", "_GLOBAL_OFFSET_TABLE_",
])

// The number of R_*_COPY on each processor.
table copy_relocation(machine: u16) -> u64? {
  3 or 62    => 5     // x86
  21         => 19    // PowerPC
  40         => 20    // ARM
  183        => 1024  // AArch64
  243 or 258 => 4     // RISC-V and LoongArch
  else       => none
}

data Symbol { name: u32, binding: u8, visibility: u8, section: u16, address: u64 }

fn parse_symbol(row: [u8], class: Class) -> Symbol {
  at = match class {
    :elf32 => 12
    :elf64 => 4
  }

  [info, other] = u16_at(row, at).le_bytes()
  Symbol {
    name: u32_at(row, 0),
    binding: info >> 4,
    visibility: other & 3,
    section: u16_at(row, at + 2),
    address: class.word(row, 1),
  }
}

fn Symbol.is_exported(self) -> Bool {
  @section != shn_undef and (@visibility == stv_default or @visibility == stv_protected)
}

// Returns the file's exports, and the names that it has the loader look up.
fn read_symbols(image: Image, strings: Strings) -> (List<Export>, List<Lookup>) {
  address = image.value(:symtab) else return ([], [])
  relocations = read_relocations(image)

  // An empty GNU hash table doesn't cover the undefined symbols.
  count = to_size(max(hashed_symbol_count(image), relocations.symbol_count))
  rows = image.bytes(address, count * image.class.symbol_size)
  versions = read_versions(image, strings, count)

  // Names overlap a little in any string table. But if its terminators are damaged, each may run to
  // the end, and copying them all would use up the memory.
  var bytes_left = (strings.bytes.size + rows.size) * 32

  var exports = List<Export>(), lookups = List<Lookup>()
  for index, row in rows.chunks(image.class.symbol_size).list() {
    symbol = parse_symbol(row, image.class)
    if symbol.binding == stb_local { continue }

    name = strings.at(symbol.name)
    spend(edit bytes_left, name)
    if relocations.symbols.has(index) and symbol.visibility == stv_default {
      // If the version isn't defined, the loader looks the name up without one.
      asked = versions.tag_of(index) catch :bad_version { none }
      spend(edit bytes_left, asked else "")
      lookups.push(Lookup { name, tag: asked })
    }

    // A program's copy of a library's variable, such as stdout, is that library's own.
    if not symbol.is_exported() or relocations.copies.has(symbol.address) { continue }

    tag = versions.tag_of(index)
    spend(edit bytes_left, tag else "")
    is_tag_marker = symbol.section == shn_abs and tag == name
    if is_tag_marker or linker_names.has(name) { continue }
    exports.push(Export { name, tag, is_weak: symbol.binding != stb_global })
  }

  (exports, lookups)
}

fn spend(edit bytes_left: Int, text: Str) {
  if text.size > bytes_left { fail Damage.runaway_names }
  bytes_left -= text.size
}

// The symbol table has no size of its own, so it's measured by a hash table.
fn hashed_symbol_count(image: Image) -> Size {
  if image.value(:gnu_hash) is some(address) { return gnu_symbol_count(image, address) }
  address = image.value(:hash) else fail Damage.missing_table
  u32_at(image.bytes(address, 8), 4)
}

// The last symbol ends the last chain, where an entry's lowest bit is set.
fn gnu_symbol_count(image: Image, address: Size) -> Size {
  header = image.bytes(address, 16)
  buckets_size = Int(u32_at(header, 0)) * 4
  first_hashed = u32_at(header, 4)
  buckets_at = address + 16 + Int(u32_at(header, 8)) * image.class.word_size
  buckets = image.bytes(buckets_at, buckets_size)

  var last: Size = 0
  for bucket in buckets.chunks(4) { last = max(last, u32_at(bucket, 0)) }
  if last == 0 { return first_hashed }

  loop {
    entry = u32_at(image.bytes(buckets_at + buckets_size + (last - first_hashed) * 4, 4), 0)
    last = to_size(last + 1)
    if (entry & 1) == 1 { return last }
  }
}

data Relocations {
  symbols: Set<Int> = Set(),  // the indexes of the symbols that they refer to
  symbol_count: Size = 0,     // one more than the highest of those
  copies: Set<u64> = Set(),   // the addresses that variables are copied to
}

fn read_relocations(image: Image) -> Relocations {
  plt_has_addends = image.value(:pltrel) == Int(Entry.rela.code)
  var relocations = Relocations {}
  relocations.add(image, image.table(:rel, :relsz), has_addends: false)
  relocations.add(image, image.table(:rela, :relasz), has_addends: true)
  relocations.add(image, image.table(:jmprel, :pltrelsz), plt_has_addends)
  relocations
}

fn Relocations.add(edit self, image: Image, rows: [u8], has_addends: Bool) {
  class = image.class
  for row in rows.chunks(class.word_size * if has_addends { 3 } else { 2 }) {
    (symbol, kind) = match class {
      :elf32 => (u32_at(row, 4) >> 8, u32_at(row, 4) & 0xff)
      :elf64 => (u32_at(row, 12), u32_at(row, 8))
    }

    if symbol == 0 { continue }
    @symbols.add(symbol)
    @symbol_count = max(@symbol_count, Int(symbol) + 1)
    if copy_relocation(image.machine) == u64(kind) { @copies.add(class.word(row, 0)) }
  }
}

// Each symbol's version number, if the file has any, and the tag that each number stands for.
type Versions { numbers: List<u8>?, tags: Map<u16, Text> }

// The top bit marks a version that isn't the default. Callers can still be bound to it.
const version_mask = 0x7fff

fn read_versions(image: Image, strings: Strings, symbol_count: Size) -> Versions {
  var tags = Map<u16, Text>()
  for (address, definition) in linked_rows(image, image.value(:verdef), size: 20) {
    name = u32_at(image.bytes(address + u32_at(definition, 12), 4), 0)
    tags[u16_at(definition, 4) & version_mask] = strings.at(name)
  }

  // A program may define a name under the tag of a library that it needs.
  for (address, library) in linked_rows(image, image.value(:verneed), size: 16) {
    for (_, need) in linked_rows(image, to_size(address + u32_at(library, 8)), size: 16) {
      tags[u16_at(need, 6) & version_mask] = strings.at(u32_at(need, 8))
    }
  }

  Versions { numbers: image.value(:versym).map(at => image.bytes(at, symbol_count * 2)), tags }
}

// Returns each row with its address. A row ends with the distance to the next, or 0 if it's the
// last.
fn linked_rows(image: Image, first: Size?, size: u8) -> List<(Size, List<u8>)> {
  var rows = List<(Size, List<u8>)>(), next = first
  while next is some(address) {
    row = image.bytes(address, size)
    step = u32_at(row, row.size - 4)
    rows.push((address, row))
    next = if step == 0 { none } else { to_size(address + step) }
  }

  rows
}

fn Versions.tag_of(self, symbol_index: Size) -> Text? {
  number = u16_at(try @numbers, symbol_index * 2) & version_mask
  if number <= 1 { return none }  // Number 1 stands for the file itself, and isn't an explicit tag.
  tag = @tags.get(number) else fail Damage.bad_version
  tag
}
