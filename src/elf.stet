// Reads what a program or a library tells the dynamic loader about itself.
import io
import system
import ./elf_image { Damage, Entry, Image }

pub data Library {
  soname: Text? = none,
  interpreter: Text? = none,
  needed: List<Text> = [],
  rpath: Text? = none,
  runpath: Text? = none,
}

pub fn read_library(file: io.File) -> Library {
  image = elf_image.open(file)
  strings = Strings { bytes: image.table(:strtab, :strsz) }
  Library {
    soname: strings.of_entry(image, :soname),
    interpreter: image.interpreter().map(path => system.decode_file_name(path)),
    needed: image.values(:needed).map(offset => strings.at(offset)),
    rpath: strings.of_entry(image, :rpath),
    runpath: strings.of_entry(image, :runpath),
  }
}

type Strings { bytes: List<u8> }

// Names needn't be UTF-8. They're decoded one to one, so that different names stay different.
fn Strings.at(self, offset: Int) -> Text {
  rest = @bytes.slice(offset, @bytes.size) else fail Damage.bad_string
  end = rest.find(0) else fail Damage.bad_string
  system.decode_file_name(rest[..end])
}

fn Strings.of_entry(self, image: Image, entry: Entry) -> Text? { @at(try image.value(entry)) }
