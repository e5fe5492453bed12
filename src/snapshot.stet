// What was learned about a process. All of the analysis works on this, and touches no file.
import system { FsError }
import ./binding_log { BindingLog }
import ./elf { Export, Library }
import ./elf_image { Damage }
import ./evidence { Doubt }
import ./memory_map { FileId }
import ./requests { Request }

// Other modules refer to a file by its index in `files`.
pub data Snapshot {
  pid: Int,
  files: List<LoadedFile>,
  program: Size?,
  requests: List<Request>,
  log: BindingLog? = none,
}

pub fn Snapshot.is_complete(self) -> Bool { @files.all(file => file.was_read()) }

pub data LoadedFile {
  id: FileId,  // as `stat` gives it, or as the map does if the file wasn't found
  path: Text,
  other_paths: List<Text> = [],
  contents: Contents,
  is_unsure: Bool = false,  // Its symbols are used, though its times can't rule out a rewrite.
}

// A file that's left out holds no symbols, so nothing can use them by mistake.
pub type Contents = library(Library) | left_out(Exclusion)

pub type Exclusion =
  | deleted
  | doubted(Doubt)
  | changed_meanwhile
  | unreadable(FsError)
  | damaged(Damage)

pub fn Exclusion.message(self) -> Text {
  match self {
    :deleted => "it's no longer on disk"
    :doubted(doubt) => doubt.message
    :changed_meanwhile => "it was changed or unloaded while it was being read"
    :unreadable(reason) => "it can't be read: {reason}"
    :damaged(damage) => "it's damaged: {damage.message}"
  }
}

// Otherwise it's left out.
pub fn LoadedFile.was_read(self) -> Bool { @contents is :library(_) }

pub fn LoadedFile.library(self) -> read Library? {
  if @contents is :library(library) { library } else { none }
}

pub fn LoadedFile.exports(self) -> [Export] {
  if @contents is :library(library) { library.exports } else { [] }
}

pub fn LoadedFile.name(self) -> Str { last_part(@path.trim_suffix(" (deleted)")) }

pub fn LoadedFile.soname_or_name(self) -> Str { @library()?.soname else @name() }

pub fn last_part(path: Str) -> Str { path.cut_last('/').1 else path }
