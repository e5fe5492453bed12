// Finds the names that several files export, and tells true collisions from those that version tags
// keep apart.
import ./snapshot { LoadedFile }

// One file's export of a name. A file may have several, with different tags.
pub data Definition { file: Size, tag: Text?, is_weak: Bool = false }

// The file really has this export. One that's left out has none.
pub spec fn defines(files: [LoadedFile], name: Text, definition: Definition) -> Bool {
  definition.file < files.size
    and files[definition.file].contents is :library(library)
    and any export in library.exports {
      export.name == name and export.tag == definition.tag and export.is_weak == definition.is_weak
    }
}

pub spec fn are_tagged_apart(a: Definition, b: Definition) -> Bool {
  a.tag is some(first) and b.tag is some(second) and first != second
}

// Some file has the loader look the name up with this tag, or with none.
pub spec fn is_asked_for(files: [LoadedFile], name: Text, tag: Text?) -> Bool {
  any file in files {
    file.contents is :library(library)
      and any lookup in library.lookups { lookup.name == name and lookup.tag == tag }
  }
}

// A lookup with this tag could land in either of two files.
pub spec fn has_two_answers(definitions: [Definition], tag: Text?) -> Bool {
  any a in definitions {
    any b in definitions {
      a.file != b.file
        and (tag is none or ((a.tag is none or a.tag == tag) and (b.tag is none or b.tag == tag)))
    }
  }
}

pub type SharedName {
  pub readonly name: Text,
  pub readonly asked_tags: List<Text?>,  // what any loaded file's lookups of it ask for
  pub readonly is_looked_up: Bool,       // so that the loader has to choose between these files
  pub readonly colliding: List<Definition>,
  pub readonly kept_apart: List<Definition>,
}
  // Nothing is called a collision unless another file has a definition that no tag sets apart.
  claim every a in @colliding {
    any b in @colliding { a.file != b.file and not are_tagged_apart(a, b) }
  }
  // Nothing is called safe unless tags set it apart from every other file's definition.
  claim every a in @kept_apart {
    every b in @colliding + @kept_apart { a.file == b.file or are_tagged_apart(a, b) }
  }
  claim @is_looked_up == any tag in @asked_tags { has_two_answers(@colliding + @kept_apart, tag) }

pub spec fn SharedName.has(self, definition: Definition) -> Bool {
  @colliding.has(definition) or @kept_apart.has(definition)
}

pub spec fn SharedName.could_answer(self, file: Size, tag: Text?) -> Bool {
  any each in @colliding + @kept_apart {
    each.file == file and (tag is none or each.tag is none or each.tag == tag)
  }
}

pub spec fn is_in_two_files(definitions: [Definition]) -> Bool {
  any a in definitions {
    any b in definitions { a.file != b.file }
  }
}

// Two different files define the name, and none of its definitions is made up.
pub spec fn SharedName.is_real(self, files: [LoadedFile]) -> Bool {
  is_in_two_files(@colliding + @kept_apart)
    and every each in @colliding + @kept_apart { defines(files, @name, each) }
}

pub spec fn SharedName.has_lookups_of(self, files: [LoadedFile]) -> Bool {
  every tag: Text? { @asked_tags.has(tag) == is_asked_for(files, @name, tag) }
}

pub fn SharedName.new(name: Str, asked_tags: [Text?], definitions: [Definition]) -> SharedName {
  claim result.name == name and result.asked_tags == asked_tags

  // No definition is lost or made up.
  claim every each in definitions { result.colliding.has(each) or result.kept_apart.has(each) }
  claim every each in result.colliding + result.kept_apart { definitions.has(each) }

  SharedName {
    name,
    asked_tags,
    is_looked_up: asked_tags.any(
      tag => files_of(definitions.filter(each => can_answer(each, tag))).size > 1
    ),
    colliding: definitions.filter(a => definitions.any(b => can_collide(a, b))),
    kept_apart: definitions.filter(a => not definitions.any(b => can_collide(a, b))),
  }
}

// The loader lets an untagged definition satisfy a lookup with any tag.
fn can_answer(definition: Definition, asked: Text?) -> Bool {
  asked is none or definition.tag is none or definition.tag == asked
}

// Whether any lookup could land in either, even if no file makes one.
fn can_collide(a: Definition, b: Definition) -> Bool {
  a.file != b.file and (a.tag is none or b.tag is none or a.tag == b.tag)
}

pub fn SharedName.collides(self) -> Bool { not @colliding.is_empty() }
pub fn SharedName.definitions(self) -> List<Definition> { @colliding + @kept_apart }

pub fn SharedName.is_answered_by(self, file: Size, tag: Text?) -> Bool {
  claim result == @could_answer(file, tag)

  @colliding.any(each => each.file == file and can_answer(each, tag))
    or @kept_apart.any(each => each.file == file and can_answer(each, tag))
}

// Returns the files that could answer a lookup with this tag.
pub fn SharedName.answers_to(self, tag: Text?) -> Set<Size> {
  claim every file: Size { result.has(file) == @could_answer(file, tag) }
  claim if has_two_answers(@colliding + @kept_apart, tag) { result.size >= 2 }

  Set.of(@definitions().filter(each => can_answer(each, tag)).map(each => each.file))
}

// Returns the files that have these definitions, in order and each once.
pub fn files_of(definitions: [Definition]) -> List<Size> {
  claim every i in 1..result.size { result[i - 1] < result[i] }
  claim every definition in definitions { result.has(definition.file) }
  claim every file in result {
    any definition in definitions { definition.file == file }
  }

  claim (result.size > 1) == is_in_two_files(definitions)

  var files = definitions.map(definition => definition.file)
  files.sort()
  files.dedup()
  files
}

// Returns every name that more than one file exports, in alphabetical order.
pub fn shared_names(files: [LoadedFile]) -> List<SharedName> {
  claim every shared in result { shared.is_real(files) }

  // No definition is lost, and no name that two files export.
  claim every shared in result {
    every each: Definition {
      if defines(files, shared.name, each) { shared.has(each) }
    }
  }

  claim every name: Text {
    every a: Definition {
      every b: Definition {
        if a.file != b.file and defines(files, name, a) and defines(files, name, b) {
          any shared in result { shared.name == name }
        }
      }
    }
  }

  // Nor is any lookup lost or made up.
  claim every shared in result { shared.has_lookups_of(files) }

  var names = List<SharedName>()
  by_name = definitions_by_name(files)
  asked = asked_tags_by_name(files)
  for name, definitions in by_name {
    invariant every shared in names { shared.is_real(files) }
    invariant every shared in names { shared.has_lookups_of(files) }
    invariant every shared in names {
      by_name.get(shared.name) is some(all) and every each in all { shared.has(each) }
    }

    invariant every done, all in by_name {
      if not _rest.has(done) and is_in_two_files(all) {
        any shared in names { shared.name == done }
      }
    }

    if files_of(definitions).size > 1 {
      names.push(SharedName(name, asked.get(name) else [], definitions))
    }
  }

  names.sort_by(each => each.name[..])
  names
}

spec fn lists(by_name: Map<Text, List<Definition>>, name: Text, definition: Definition) -> Bool {
  by_name.get(name) is some(definitions) and definitions.has(definition)
}

fn definitions_by_name(files: [LoadedFile]) -> Map<Text, List<Definition>> {
  claim every name: Text {
    every each: Definition { lists(result, name, each) == defines(files, name, each) }
  }

  var by_name = Map<Text, List<Definition>>()
  for index, file in files {
    library = file.library() else continue
    spec before = by_name
    for at, export in library.exports {
      invariant every name: Text {
        every each: Definition {
          lists(by_name, name, each)
            == (lists(before, name, each)
              or (each.file == index and any seen in library.exports[..at] {
                seen.name == name and seen.tag == each.tag and seen.is_weak == each.is_weak
              }))
        }
      }

      definition = Definition { file: index, tag: export.tag, is_weak: export.is_weak }
      by_name.get_or_insert(export.name, []).push(definition)
    }
  }

  by_name
}

spec fn lists_tag(by_name: Map<Text, List<Text?>>, name: Text, tag: Text?) -> Bool {
  by_name.get(name) is some(tags) and tags.has(tag)
}

fn asked_tags_by_name(files: [LoadedFile]) -> Map<Text, List<Text?>> {
  claim every name: Text {
    every tag: Text? {
      lists_tag(result, name, tag) == is_asked_for(files, name, tag)
    }
  }

  var by_name = Map<Text, List<Text?>>()
  for file in files {
    library = file.library() else continue
    spec before = by_name
    for at, lookup in library.lookups {
      invariant every name: Text {
        every tag: Text? {
          lists_tag(by_name, name, tag)
            == (lists_tag(before, name, tag)
              or any seen in library.lookups[..at] { seen.name == name and seen.tag == tag })
        }
      }

      by_name.get_or_insert(lookup.name, []).push_unique(lookup.tag)
    }
  }

  by_name
}
