// Finds the names that several files export, and tells true collisions from those that version tags
// keep apart.
import ./snapshot { LoadedFile }

// One file's export of a name. A file may have several, with different tags.
pub data Definition { file: Size, tag: Text?, is_weak: Bool = false }

spec fn are_tagged_apart(a: Definition, b: Definition) -> Bool {
  a.tag is some(first) and b.tag is some(second) and first != second
}

pub type SharedName {
  pub readonly name: Text,
  pub readonly is_looked_up: Bool,  // by any loaded file, so the loader has to choose a definition
  pub readonly colliding: List<Definition>,
  pub readonly kept_apart: List<Definition>,
}
  // Nothing is called a collision unless another file has a definition that no tag sets apart.
  claim every a in @colliding {
    any b in @colliding { a.file != b.file and not are_tagged_apart(a, b) }
  }
  // Nothing is called safe unless tags set it apart from every other file's definition.
  claim every a in @kept_apart {
    every b in @colliding + @kept_apart { a.file == b.file or are_tagged_apart(a, b) }
  }

pub fn SharedName.new(name: Str, is_looked_up: Bool, definitions: [Definition]) -> SharedName {
  // No definition is lost or made up.
  claim every each in definitions { result.colliding.has(each) or result.kept_apart.has(each) }
  claim every each in result.colliding + result.kept_apart { definitions.has(each) }

  SharedName {
    name,
    is_looked_up,
    colliding: definitions.filter(a => definitions.any(b => can_collide(a, b))),
    kept_apart: definitions.filter(a => not definitions.any(b => can_collide(a, b))),
  }
}

// The loader lets an untagged definition satisfy a request for any tag.
fn can_collide(a: Definition, b: Definition) -> Bool {
  a.file != b.file and (a.tag is none or b.tag is none or a.tag == b.tag)
}

pub fn SharedName.collides(self) -> Bool { not @colliding.is_empty() }
pub fn SharedName.definitions(self) -> List<Definition> { @colliding + @kept_apart }

// Returns the files that have these definitions, in order and each once.
pub fn files_of(definitions: [Definition]) -> List<Size> {
  var files = definitions.map(definition => definition.file)
  files.sort()
  files.dedup()
  files
}

// Returns every name that more than one file exports, in alphabetical order.
pub fn shared_names(files: [LoadedFile]) -> List<SharedName> {
  var by_name = Map<Text, List<Definition>>(), looked_up = Set<Text>()
  for index, file in files {
    library = file.library() else continue
    looked_up.extend(library.lookups)
    for export in library.exports {
      definition = Definition { file: index, tag: export.tag, is_weak: export.is_weak }
      by_name.get_or_insert(export.name, []).push(definition)
    }
  }

  var names = List<SharedName>()
  for name, definitions in by_name {
    if files_of(definitions).size > 1 {
      names.push(SharedName(name, looked_up.has(name), definitions))
    }
  }

  names.sort_by(each => each.name[..])
  names
}
