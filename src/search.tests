import ./elf { Library }
import ./sample_files { loaded }

const defaults: List<Text> = ["/lib64/z", "/usr/lib64/z", "/lib/z", "/usr/lib/z"]

const environment = Environment {
  library_path: "/env:",
  cache: Map.of_pairs([("z", ["/cached/z"])]),
}

fn paths(name: Str, asker: Library) -> List<Text> {
  files = [loaded("/plug/in.so", asker), loaded("/app/main", Library { rpath: "$ORIGIN/lib" })]
  environment.paths_for(name, [
    Opened { file: files[0], path: files[0].path },
    Opened { file: files[1], path: files[1].path },
  ])
}

test "an RPATH comes first, and is inherited" {
  expect paths("z", Library { rpath: `${ORIGIN}` })
    == ["/plug/z", "/app/lib/z", "/env/z", "./z", "/cached/z"] + defaults
}

test "a RUNPATH comes after LD_LIBRARY_PATH, and turns every RPATH off" {
  expect paths("z", Library { rpath: "/ignored", runpath: "$ORIGIN/own" })
    == ["/env/z", "./z", "/plug/own/z", "/cached/z"] + defaults
}

test "a semicolon separates the folders of LD_LIBRARY_PATH, but not those of a RUNPATH" {
  file = loaded("/app/main", Library { runpath: "/c;d" })
  expect Environment { library_path: "/a;/b" }.paths_for("z", [Opened { file, path: file.path }])
    == ["/a/z", "/b/z", "/c;d/z"] + defaults
}

test "a path isn't searched for" { expect paths("$ORIGIN/z", Library {}) == ["/plug/z"] }

test "the search stops at a folder that can't be worked out" {
  expect paths("z", Library { rpath: "/a:/opt/$LIB:/b" }) == ["/a/z"]
}

test "the environment is read" {
  var cache = copy "glibc-ld.so.cache1.1".bytes
  for number in [1, 0, 0, 0, 0, 0, 0, 0x303, 80, 72, 0, 0, 0] { cache.put_le32(u32(number)) }
  cache.extend("/cached/z\0")

  environ = "LD_PRELOAD=a.so:b.so c.so\0XLD_PRELOAD=x\0LD_LIBRARY_PATH=/env:\0"
  expect Environment.parse(environ, "# a comment\n/d.so\n", cache)
    == Environment { ..environment, preloads: ["a.so", "b.so", "c.so", "/d.so"] }
  expect Environment.parse("", "", cache[..each(0..cache.size)]) == Environment {}
}
