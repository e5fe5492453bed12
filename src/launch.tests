import ./elf { Library }
import ./sample_files { loaded }

const loader = Library { soname: "ld.so.2" }
const libc = Library { soname: "libc.so.6", interpreter: "/lib/ld.so.2" }
const viewer = Library { is_program: true, interpreter: "/lib/ld.so.2" }

// The kernel ran the first file. None stands for one that's left out.
fn program_among(libraries: [Library?]) -> Size? {
  lost = LoadedFile { ..loaded("/renamed", Library {}), contents: :left_out(:deleted) }
  program_behind_loader(libraries.map(each => each.map(it => loaded("/renamed", it)) else lost), 0)
}

test "the loader's program is the only one that was read" {
  expect program_among([loader, libc, viewer, none]) == 2
  expect program_among([loader, libc, none]) is none
  expect program_among([loader, viewer, libc, viewer]) is none
}

test "a static program, or a library that's run, isn't the loader" {
  expect program_among([each(viewer, libc, Library { is_program: true }), loader, viewer]) is none
}

test "a file that's left out is the loader unless another file is" {
  expect program_among([none, libc, viewer]) == 2
  expect program_among([none, libc, viewer, loader]) is none
}

fn parse(words: Str) -> (Text?, Text?) {
  arguments = LoaderArguments.parse("{words} ".replace(" ", "\0"))
  (arguments.library_path, arguments.program_path)
}

test "the loader's last library path counts, and the program's doesn't" {
  expect parse("ld.so --library-path a --inhibit-cache --library-path b ./app") == ("b", "./app")
  expect parse("ld.so --library-path  /app") == ("", "/app")
  expect parse("ld.so /app --library-path a") == (none, "/app")
  expect parse("ld.so app --library-path a") == (none, none)
  expect parse("") == (none, none)
}

test "another option's value is neither the program nor an option" {
  option =
    each("audit", "preload", "argv0", "inhibit-rpath", "glibc-hwcaps-prepend", "glibc-hwcaps-mask")
  expect parse("ld.so --{option} {each("/x", "--library-path")} --library-path b /app")
    == ("b", "/app")
}

fn name_in(words: Str, is_through_loader: Bool) -> Text? {
  program_name("{words} ".replace(" ", "\0"), is_through_loader)
}

test name_in {
  "viewer --argv0 other", false                  => "viewer"
  "ld.so --library-path a ./app --argv0 b", true => "./app"
  "ld.so --argv0 a --argv0 viewer ./app", true   => "viewer"
  "ld.so app", true                              => "app"
}
