import ./sample_files { exporting }

// Returns the files that collide over a name, and those that are kept apart.
fn verdict(exports: [Str]) -> (List<Size>, List<Size>)? {
  names = shared_names(exports.map(words => exporting("/lib.so", words)))
  name = try names.first()
  (files_of(name.colliding), files_of(name.kept_apart))
}

test "only different explicit tags keep a name apart" {
  expect verdict(["f", "f"]) == ([0, 1], [])
  expect verdict(["f@V1", "f@V1"]) == ([0, 1], [])
  expect verdict(["f@V1", "f"]) == ([0, 1], [])
  expect verdict(["f@V1", "f@V2"]) == ([], [0, 1])
}

test "each definition is judged by itself" {
  expect verdict(["f@V1", "f@V2", "f@V1"]) == ([0, 2], [1])
  expect verdict(["f@V1", "f@V2", "f"]) == ([0, 1, 2], [])
  expect verdict(["f@V1", "f@V1 f@V2"]) == ([0, 1], [1])
}

test "a file doesn't share a name with itself" { expect verdict(["f f@V1 f@V1", "g"]) is none }

test "a lookup by any file counts" {
  names = shared_names([exporting("/a", "g f"), exporting("/b", "f g"), exporting("/c", "", "g")])
  expect names.map(each => "{each.name} {each.is_looked_up}") == ["f false", "g true"]
}

table Word | text: Str {
  f        | "f"
  f_1      | "f@V1"
  f_2      | "f@V2"
  g        | "g?"
  g_1      | "g@V1"
}

test "matches a comparison of every export with every other" (words: [List<Word>; 3]) {
  files = words.map(each => exporting("/lib.so", each.map(word => word.text).join(" ")))
  var expected = Set<(Text, Int)>(), found = Set<(Text, Int)>()
  for i, first in files {
    for j, second in files {
      for a in first.exports() {
        for b in second.exports() {
          is_apart = a.tag is not none and b.tag is not none and a.tag != b.tag
          if i != j and a.name == b.name and not is_apart { expected.add((a.name, i)) }
        }
      }
    }
  }

  for name in shared_names(files) {
    for definition in name.colliding { found.add((name.name, definition.file)) }
  }

  expect found == expected
}
