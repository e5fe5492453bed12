import ./elf { Library }
import ./sample_files { exporting, library, loaded }

fn labels(files: [LoadedFile]) -> List<Size> { label(files, collisions.shared_names(files)) }

fn are_rivals(a: LoadedFile, b: LoadedFile) -> Bool { labels([a, b]) == [0, 0] }

test "versions of one name are rivals if they share anything" {
  one = exporting("/libz.so.1", "a@V1 b")
  expect are_rivals(
    one,
    exporting(each("/x/libz.so.1", "/libz.so.2", "/libz-1.3.so", "/libz-2.so"), "a@V2"),
  )
  expect are_rivals(one, loaded("/bundled.bin", Library { ..library("b"), soname: "libz.so.2" }))
  expect not are_rivals(one, exporting("/libz.so.2", "c"))
  expect not are_rivals(one, exporting("/libz-ng.so.1", "a b"))
}

test "plug-ins with similar names aren't rivals" {
  (one, other) = each(("/UTF-16.so", "/UTF-32.so"), ("/org.sound.so", "/org.socket.so"))
  expect not are_rivals(exporting(one, "init"), exporting(other, "init"))
}

const titles: List<Text> = [
  "libz", "libz-ng", "libz.solver", "libz.sort", "KOI", "KOI-7", "KOI-8", "org.sound", "org.socket",
]

const endings: List<Text> = [".so", ".so.1", ".so.1.2", ".so-1.2", "-1.2.so", "-1.2.so.0"]

test "small files are rivals exactly when they have one title, however the version is written" {
  (one, other) = (each(titles), each(titles))
  for first in endings {
    for second in endings {
      expect are_rivals(exporting("/a/{one}{first}", "f"), exporting("/b/{other}{second}", "f"))
        == (one == other)
    }
  }
}

test "a renamed copy is known by its strong exports" {
  expect are_rivals(exporting("/one.so", "a b c d e"), exporting("/two.so", "a b c d e f"))
  expect not are_rivals(exporting("/one.so", "a b c d e"), exporting("/two.so", "a b c d e?"))
}

test "the rival of a rival is in the family" {
  files = [
    exporting("/old.so", "a b c d e"),
    exporting("/other.so", "a z"),
    exporting("/new.so", "f g h i j"),
    exporting("/middle.so", "a b c d e f g h i j"),
  ]

  expect labels(files) == [0, 1, 0, 0]
}

test "the overlap is measured against both files" {
  expect overlap_like_rivals(5, 10, 50)
  expect not overlap_like_rivals(5, 11, 50)
  expect not overlap_like_rivals(5, 10, 51)
  expect overlap_like_rivals(50, 100_000, 100)
  expect not overlap_like_rivals(49, 100_000, 49)
}
