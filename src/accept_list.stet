// The lists of files' names with which the user marks an overlap as known.
import ./snapshot { LoadedFile }

pub type AcceptList { names: Set<Text> }

pub type Problem = has_empty_name(list: Text) | has_one_name(list: Text)

pub fn Problem.message(self) -> Text {
  match self {
    :has_empty_name(list) => "--accept \"{list}\": a name is empty"
    :has_one_name(list) => "--accept \"{list}\": it needs two different names, with a comma between"
  }
}

pub fn parse(list: Str) -> AcceptList {
  names = Set.of(list.split(',').map(name => "{name}"))
  if names.has("") { fail Problem.has_empty_name(list) }
  if names.size < 2 { fail Problem.has_one_name(list) }
  AcceptList { names }
}

spec fn known_as(file: LoadedFile) -> Str {
  if file.contents is :library(library) and library.soname is some(soname) {
    soname
  } else {
    file.name()
  }
}

// The list has each member's name, and no other member has that name.
pub spec fn AcceptList.names_each(self, members: [Size], files: [LoadedFile]) -> Bool {
  every at, member in members {
    member < files.size and @names.has(known_as(files[member])) and every other in members[..at] {
      other < files.size and known_as(files[other]) != known_as(files[member])
    }
  }
}

// Takes a group's files. Two with one name are never covered, since that name would then let in any
// number of copies.
pub fn AcceptList.covers(self, members: [Size], files: [LoadedFile]) -> Bool {
  claim result == @names_each(members, files)

  members.all(member => @names.has(files[member].soname_or_name()))
    and Set.of(members.map(member => files[member].soname_or_name())).size == members.size
}
