import ./sample_files { exporting }

fn summary(files: [LoadedFile]) -> List<Text> {
  find(files).map(group => {
    names = group.names.map(each => each.name).join(" ")
    "{group.risk().name} {group.kinship.name} {group.files} {names}"
  })
}

test "groups are ranked by their risk" {
  files = [
    exporting("/libssl.so.1", "connect@V1"),
    exporting("/libssl.so.3", "connect@V3", lookups: "connect"),
    exporting("/a.so", "plugin_init"),
    exporting("/b.so", "plugin_init"),
    exporting("/libidle.so.1", "rest wait"),
    exporting("/libidle.so.2", "rest wait"),
    exporting("/c.so", "log"),
    exporting("/d.so", "log", lookups: "log"),
    exporting("/libz.so.1", "inflate"),
    exporting("/libz.so.2", "inflate", lookups: "inflate"),
  ]

  expect summary(files) == [
    "high rivals [8, 9] inflate",
    "medium strangers [6, 7] log",
    "medium rivals [4, 5] rest wait",
    "low strangers [2, 3] plugin_init",
    "kept_apart rivals [0, 1] connect",
  ]
}

test "strangers that share a weak name or a tag are a low risk" {
  word = each("f?", "f@GLIBC_2")
  expect summary([exporting("/a.so", word, "f"), exporting("/b.so", word)])
    == ["low strangers [0, 1] f"]
}

test "a stranger's untagged name collides with rivals that are kept apart from each other" {
  files = [exporting("/z.so.1", "f@V1"), exporting("/z.so.2", "f@V2"), exporting("/app", "f", "f")]
  expect summary(files) == ["medium strangers [0, 1, 2] f", "kept_apart rivals [0, 1] f"]
}

test "a clash between rivals doesn't count again against a stranger" {
  files = [exporting("/z.so.1", "f", "f"), exporting("/z.so.2", "f"), exporting("/app", "f?")]
  expect summary(files) == ["high rivals [0, 1] f", "low strangers [0, 1, 2] f"]
}

test "a lookup that a stranger and one rival could answer doesn't count between the rivals" {
  files = [
    exporting("/z.so.1", "f@V1 f@V2", "f@V2"),
    exporting("/z.so.2", "f@V1"),
    exporting("/app", "f"),
  ]
  expect summary(files) == ["medium strangers [0, 1, 2] f", "medium rivals [0, 1] f"]
}

type Small = Int where 0 <= it < 3

test "grouping loses no shared name" (drawn: [(Small, List<(Small, Small)>); 4]) {
  files = drawn.map(((stem, words)) => {
    exported = words.map(((name, tag)) => if tag == 0 { "f{name}" } else { "f{name}@V{tag}" })
    exporting("/lib{stem}.so", exported.join(" "))
  })

  groups = find(files)
  for name in collisions.shared_names(files) { expect groups.any(group => group.names.has(name)) }

  for group in groups { expect group.files.size > 1 }
}

test "within a rank, more collisions come first, and rivals win a tie" {
  files = [
    exporting("/c.so", "a"),
    exporting("/d.so", "a", lookups: "a"),
    exporting("/liby.so.1", "y"),
    exporting("/liby.so.2", "y"),
    exporting("/libz.so.1", "z1 z2"),
    exporting("/libz.so.2", "z1 z2"),
    exporting("/e.so", "b@V1"),
    exporting("/f.so", "b@V2"),
    exporting("/libx.so.1", "x@V1"),
    exporting("/libx.so.2", "x@V2"),
  ]

  expect summary(files) == [
    "medium strangers [0, 1] a",
    "medium rivals [4, 5] z1 z2",
    "medium rivals [2, 3] y",
    "kept_apart rivals [8, 9] x",
    "kept_apart strangers [6, 7] b",
  ]
}

fn words_for_f(tags: Set<Small>) -> Text {
  tags.map(tag => if tag == 0 { "f" } else { "f@V{tag}" }).join(" ")
}

// Tag 0 stands for none.
data Tagged { stem: Small, exported: Set<Small>, asked: Small? }

test "a name is looked up where two of a group's files could answer one lookup" (
  drawn: [Tagged; 4],
) {
  files = drawn.map(file => {
    lookups = file.asked.map(tag => words_for_f(Set.of([tag]))) else ""
    exporting("/lib{file.stem}.so", words_for_f(file.exported), lookups)
  })

  for group in find(files) {
    offers = group.files.map(index => drawn[index].exported)
    is_contested = drawn
      .filter_map(file => file.asked)
      .any(tag => offers.count(tags => tag == 0 or tags.has(0) or tags.has(tag)) >= 2)
    expect group.names.map(name => name.is_looked_up) == [is_contested]
    expect (group.risk() is :high)
      == (group.kinship is :rivals and is_contested and group.names[0].collides())
  }
}
