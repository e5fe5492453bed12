// Reads what a program or a library tells the dynamic loader about itself.
must only panic explicitly

part elf_symbols

import io
import system
import ./elf_image { Class, Damage, Entry, Image, to_size, u16_at, u32_at }

// A function or a variable that other files can be bound to.
pub data Export {
  name: Text,
  tag: Text? = none,      // its explicit version, such as OPENSSL_3.0.0
  is_weak: Bool = false,  // weak or unique, as C++'s inline functions and their statics are
}

// A name that a file has the loader find, with the explicit version that it asks for.
pub data Lookup { name: Text, tag: Text? = none }

pub data Library {
  is_program: Bool = false,  // false for a library that can also be run, as libc can
  soname: Text? = none,
  interpreter: Text? = none,
  needed: List<Text> = [],
  rpath: Text? = none,
  runpath: Text? = none,
  exports: List<Export> = [],
  // The names that the loader looks up for this file. That includes the file's uses of its own
  // exports, unless they were bound when it was linked.
  lookups: List<Lookup> = [],
}

pub fn read_library(file: io.File) -> Library {
  image = elf_image.open(file)
  strings = Strings { bytes: image.table(:strtab, :strsz) }
  (exports, lookups) = read_symbols(image, strings)
  Library {
    is_program: image.is_program(),
    soname: strings.of_entry(image, :soname),
    interpreter: image.interpreter().map(path => system.decode_file_name(path)),
    needed: image.values(:needed).map(offset => strings.at(offset)),
    rpath: strings.of_entry(image, :rpath),
    runpath: strings.of_entry(image, :runpath),
    exports,
    lookups,
  }
}

type Strings { bytes: List<u8> }

// Names needn't be UTF-8. They're decoded one to one, so that different names stay different.
fn Strings.at(self, offset: Int) -> Text {
  rest = @bytes.slice(offset, @bytes.size) else fail Damage.bad_string
  end = rest.find(0) else fail Damage.bad_string
  system.decode_file_name(rest[..end])
}

fn Strings.of_entry(self, image: Image, entry: Entry) -> Text? { @at(try image.value(entry)) }
