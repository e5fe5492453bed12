import ./elf { Library }
import ./sample_files { loaded }

const libz = Library { soname: "libz.so.1" }
const app = Library { needed: ["libz.so.1"], runpath: "$ORIGIN" }

// The first file is the program. Gives `0>1` if file 0 asks for file 1, and `0?1` if it may.
fn trace_of(
  files: [LoadedFile],
  preloads: [Text] = [],
  link: (Str, Size)? = none,
  can_list: Bool = true,
) -> Text {
  requests = resolve(
    files,
    0,
    Environment { preloads },
    path => {
      if link is some((name, target)) and name == path { return target }
      files.find_where(file => file.path == path)
    },
    _ => if can_list { some(["libz.so.1", "notes.txt"]) } else { none },
  )

  requests.map(each => "{each.asker}{if each.is_guess { "?" } else { ">" }}{each.answer}").join(" ")
}

fn two_copies(program: Library) -> List<LoadedFile> {
  [loaded("/app/main", program), loaded("/opt/libz.so.1", libz), loaded("/app/libz.so.1", libz)]
}

test "a soname that only one file has needs no search" {
  expect trace_of([loaded("/app/main", app), loaded("/anywhere/z", libz)]) == "0>1"
}

test "the search path chooses between two files with one soname" {
  expect trace_of(two_copies(app)) == "0?2"
  expect trace_of(two_copies(Library { ..app, runpath: none })) == "0?1 0?2"
}

test "a preloaded file answers to its soname, whatever the search path says" {
  expect trace_of(two_copies(app), preloads: ["/opt/libz.so.1"]) == "0?1 0?1"
}

test "a library that's loaded at startup gets the program's copy, and not its own" {
  program = Library { ..app, needed: ["/opt/plug.so", "libz.so.1"] }
  expect trace_of(two_copies(program) + [loaded("/opt/plug.so", app)]) == "0>3 0?2 3?2"
}

test "a later plug-in may have either copy" {
  expect trace_of(two_copies(app) + [loaded("/opt/plug.so", app)]) == "0?2 3?2 3?1"
}

test "a plug-in's search path is the best guess, if the program has neither copy" {
  expect trace_of(two_copies(Library {}) + [loaded("/opt/plug.so", app)]) == "3?1"
}

test "an RPATH is inherited from the library that a file was loaded for" {
  files = two_copies(Library { needed: ["/a.so"], rpath: "/app" }) + [
    loaded("/a.so", Library { needed: ["/b.so"], rpath: "/opt" }),
    loaded("/b.so", Library { needed: ["libz.so.1"] }),
  ]

  expect trace_of(files) == "0>3 3>4 4?1"
}

test "a file with no soname is found through its link, or else guessed by its name" {
  files = [loaded("/app/main", app), loaded("/app/libz.so.1.3", Library {})]
  expect trace_of(files, link: ("/app/libz.so.1", 1)) == "0>1"
  expect trace_of(files) == "0?1"
}

test "after an upgrade, the new file doesn't take the credit for the old one" {
  replaced = LoadedFile {
    ..loaded("/app/libz.so.1.2 (deleted)", libz),
    contents: :left_out(:deleted),
  }

  expect trace_of([loaded("/app/main", app), replaced, loaded("/app/libz.so.1", libz)]) == "0?2 0?1"
}

test "a driver that's left out may have answered, though its file has another version number" {
  old_driver = LoadedFile { ..loaded("/app/libz.so.535.54", libz), contents: :left_out(:deleted) }
  expect trace_of([loaded("/app/main", app), old_driver, loaded("/opt/libz.so.1", libz)]) == "0?2"
  expect trace_of([loaded("/app/main", app), old_driver]) == "0?1"
}

const file_names: List<Text> = [
  "libz.so", "libz.so.1", "libz.so.1.3", "libz.so.535.54", "libz-1.3.so", "libz-1.3.so.0",
]

test "leaving one copy out never makes the other a sure answer" {
  var files: List<LoadedFile> = [
    loaded("/app/main", each(app, Library {})),
    loaded("/app/{each(file_names)}", libz),
    loaded("/opt/{each(file_names)}", libz),
    loaded("/opt/plug.so", app),
  ]

  files[each(1, 2)].contents = :left_out(:deleted)
  steps = trace_of(files)
  expect steps.has('?') and not steps.has('>')
}

test "a name keeps its first answer, even if that file has no soname" {
  files = [
    loaded("/app/main", Library { ..app, needed: ["libz.so.1", "/opt/plug.so"] }),
    loaded("/opt/libz.so.1", Library {}),
    loaded("/app/libz.so.1", Library {}),
    loaded("/opt/plug.so", app),
  ]

  expect trace_of(files) == "0?2 0>3 3?2"
}

test "a name with $ORIGIN in it has an answer for each folder" {
  own_copy = Library { needed: ["$ORIGIN/libz.so.1"] }
  program = Library { needed: ["$ORIGIN/libz.so.1", "/opt/plug.so"] }
  expect trace_of(two_copies(program) + [loaded("/opt/plug.so", own_copy)]) == "0?2 0>3 3?1"
}

test "a library that's found through a link looks beside the link" {
  files = two_copies(Library { needed: ["/app/link.so"] }) + [loaded("/opt/plug.so", app)]
  expect trace_of(files, link: ("/app/link.so", 3)) == "0>3 3?2"
}

test "a plug-in's answer is a guess if another file may have had the name first" {
  unnamed = Library {}
  files = [
    loaded("/app/main", Library { runpath: "/app" }),
    loaded("/opt/libz.so.1", unnamed),
    loaded("/opt/plug.so", app),
  ]
  expect trace_of(files) == "2>1"
  expect trace_of(files + [loaded("/x/libz.so.1", unnamed)]) == "2?1"
  expect trace_of(
    files + [loaded("/x/other.so", unnamed)],
    link: ("/app/libz.so.1", 3),
    can_list: each(true, false),
  ) == "2?1"
}

test "a plug-in that needs a whole path gets that file" {
  plugin = loaded("/opt/plug.so", Library { needed: ["/opt/libz.so.1"] })
  expect trace_of(two_copies(Library {}) + [plugin]) == "3?1"
}

test "a file that's left out may have asked for a name first" {
  files = two_copies(Library { needed: ["/lost.so", "/opt/plug.so"] }) + [
    LoadedFile { ..loaded("/lost.so", app), contents: :left_out(:changed_meanwhile) },
    loaded("/opt/plug.so", app),
  ]

  expect trace_of(files) == "0>3 0>4 4?1"
}

test "only the program asks for its interpreter" {
  runnable = Library { interpreter: "/ld.so" }
  expect trace_of([
    loaded("/app/main", runnable),
    loaded("/libc.so", runnable),
    loaded("/ld.so", Library {}),
  ]) == "0>2"
}
