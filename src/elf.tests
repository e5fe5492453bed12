import system { FakeDisk }
import ./sample_elf { Layout }

with Fs, Disk, FileInfo, FileControl = FakeDisk.new()

fn read_bytes(bytes: [u8]) -> Library {
  io.save("sample.so", bytes, durable: false)
  read_library(io.open("sample.so"))
}

const sample = Library {
  soname: "libcodec.so.1",
  interpreter: "/lib/ld.so",
  needed: ["libm.so.6", "libc.so.6"],
  rpath: "/old",
  runpath: "$ORIGIN/lib",
  exports: [
    Export { name: "codec_open" },
    Export { name: "codec_read", tag: "CODEC_1" },
    Export { name: "codec_read", tag: "CODEC_2", is_weak: true },
  ],
  lookups: [
    Lookup { name: "malloc" },
    Lookup { name: "codec_read", tag: "CODEC_3" },
    Lookup { name: "codec_open" },
    Lookup { name: "codec_read", tag: "CODEC_2" },
  ],
}

test "a library reads back in every layout" (layout: Layout) {
  expect read_bytes(sample_elf.build(sample, layout)) == sample
  expect read_bytes(sample_elf.build(Library {}, layout)) == Library {}
}

test "a program is told from a library that can be run" (layout: Layout, is_program: Bool) {
  file = Library { is_program, interpreter: "/lib/ld.so" }
  expect read_bytes(sample_elf.build(file, layout)) == file
}

test "a library that exports nothing still looks names up" (layout: Layout) {
  library = Library {
    lookups: [Lookup { name: "malloc" }, Lookup { name: "free", tag: "GLIBC_2" }],
  }

  expect read_bytes(sample_elf.build(library, layout)) == library
}

test "a lookup whose tag has been stripped from the file asks for none" {
  bytes = sample_elf.build(
    Library { lookups: [Lookup { name: "f", tag: "V1" }] },
    Layout { tag_source: :one_library },
  )
  (verneed, unknown) = (u32(0x6fff_fffe).le_bytes(), u32(0x6fff_0000).le_bytes())
  expect read_bytes(bytes.replace(verneed, unknown)).lookups == [Lookup { name: "f" }]
}

test "the linker's own names aren't exports" {
  library = Library { exports: [Export { name: "_init" }, Export { name: "_end" }] }
  expect read_bytes(sample_elf.build(library)).exports.is_empty()
}

test "other files aren't called damaged" {
  expect read_bytes(each("", "text ".repeat(40))) fails elf_image.NotElf {}
}

test "a file that's cut short is damaged" {
  bytes = sample_elf.build(sample)
  for size in 64..bytes.size { expect read_bytes(bytes[..size]) fails Damage.truncated }
}

test "a string table that has lost its terminators is damaged" {
  exports = List.filled(500, Export { name: "a_function_name" }) + [Export { name: "last" }]
  library = Library { exports }
  expect read_bytes(sample_elf.build(library).replace("name\0", "name!")) fails Damage.runaway_names
}

test "no damaged byte makes the reader panic or hang" {
  bytes = sample_elf.build(sample, Layout { is_64_bit: each(true, false) })
  value: u8 = each(0, 0x7f, 0xff)
  for position in 0..bytes.size {
    var damaged = copy bytes
    damaged[position] = value
    _ = read_bytes(damaged) catch e { expect e is not io.Error(_) }
  }
}
