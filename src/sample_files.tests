// Short ways to describe loaded files in tests.
import ./elf { Export, Library, Lookup }
import ./memory_map { FileId }
import ./snapshot { LoadedFile }

// Takes words such as `open`, `read@V1` and `inline?`, where the last is weak.
pub fn exports(words: Str) -> List<Export> {
  words.words().map(word => {
    (name, tag) = word.trim_suffix("?").cut('@')
    Export { name, tag, is_weak: word.ends_with("?") }
  })
}

pub fn library(exported: Str, lookups: Str = "") -> Library {
  Library {
    exports: exports(exported),
    lookups: exports(lookups).map(each => Lookup { name: each.name, tag: each.tag }),
  }
}

pub fn loaded(path: Str, contents: Library) -> LoadedFile {
  LoadedFile { id: FileId { device: 0, inode: 0 }, path, contents: :library(contents) }
}

pub fn exporting(path: Str, exported: Str, lookups: Str = "") -> LoadedFile {
  loaded(path, library(exported, lookups))
}
