import ./elf { Library }
import ./sample_files { loaded }

test "a list needs two different names, and no empty one" {
  for list in ["", ",", "a,", ",a,b", "a,,b", "a,b,"] {
    expect parse(list) fails :has_empty_name(_)
  }

  for list in ["a", "a,a", "a b"] { expect parse(list) fails :has_one_name(_) }
  expect parse("a,b,a, b").names.keys() == ["a", "b", " b"]
}

fn covers(list: Str, members: [Size]) -> Bool {
  files = [
    loaded("/app/libz.so.1.2", Library { soname: "libz.so.1" }),
    loaded("/usr/lib/plain.so", Library {}),
    loaded("/usr/lib/libz.so.2", Library { soname: "libz.so.2" }),
    loaded("/opt/libz.so.1", Library {}),
  ]

  parse(list).covers(members, files)
}

test "a file's name is its soname, or else the last part of its path" {
  expect covers("libz.so.1,plain.so", [0, 1])
  expect not covers("libz.so.1.2,plain.so", [0, 1])
  expect not covers("libz.so.1,/usr/lib/plain.so", [0, 1])
}

test "names have to match exactly" {
  near_miss = each("libz.so", "libz.so.22", "LIBZ.so.2", " libz.so.2", "libz.so.*")
  expect not covers("libz.so.1,{near_miss}", [0, 2])
}

test "a list has to name every file, and may have spare names" {
  expect covers("spare.so,libz.so.2,plain.so,libz.so.1", [0, 2])
  expect not covers("libz.so.1,libz.so.2", [0, 1, 2])
}

test "two files with one name are never covered" {
  expect covers("libz.so.1,libz.so.2", [2, 3])
  expect not covers("libz.so.1,libz.so.2,libz.so.1", [0, 2, 3])
}
