// These tests run the real main on a simulated machine.
import file_details
import system
import server/scenarios { CommandResult, run_command }
import ./elf { Library }
import ./fake_process { log_line }
import ./sample_elf
import ./sample_files { library }

fn with_process(files: [(Str, Library)], scene: fn()) {
  scenarios.run(main, autostart: false, () => {
    fake_process.start(files) catch e { panic("{e}") }
    scene()
  })
}

fn with_rivals(scene: fn()) {
  old_codec = library("close open read@V1 seek@V1", lookups: "open")
  new_codec = library("close? open read@V2 seek@V1 seek@V2")
  files: List<(Str, Library)> = [
    ("/app/viewer", Library { needed: ["libcodec.so.1"] }),
    ("/app/libcodec.so.1", Library { ..old_codec, soname: "libcodec.so.1" }),
    ("/usr/driver.so", Library { needed: ["libcodec.so.2"] }),
    ("/usr/libcodec.so.2", Library { ..new_codec, soname: "libcodec.so.2" }),
  ]

  with_process(files, scene)
}

test "the whole report on two rivals" with scenarios {
  with_rivals(() => {
    stdout = """
      Process 42: /app/viewer
      Compared 4 of 4 loaded files, and found 1 likely clash.

      1. HIGH: rival versions of one library

        [1] /app/libcodec.so.1
            soname libcodec.so.1, 4 exports
            from /app/viewer (the program)
              needs libcodec.so.1 => this file

        [2] /usr/libcodec.so.2
            soname libcodec.so.2, 5 exports
            from /usr/driver.so (probably opened with dlopen)
              needs libcodec.so.2 => this file

        Could collide (3):
            open in [1] [2], looked up
            close in [1] [2](weak)
            seek in [1]@V1 [2]@V1; kept apart in [2]@V2

        Kept apart by version tags (1):
            read in [1]@V1 [2]@V2

      """
    expect run_command("42") == CommandResult { exit_code: 1, stdout }
  })
}

test "a report that leaves a file out isn't a clean bill of health" with scenarios {
  with_rivals(() => {
    scenarios.remove_file("/usr/libcodec.so.2")
    stdout = """
      Process 42: /app/viewer
      Compared 3 of 4 loaded files, and found 0 likely clashes.

      LEFT OUT: these files' symbols weren't used, so a clash with one would be missed

        /usr/libcodec.so.2
            it's no longer on disk
            from /usr/driver.so (opened with dlopen, or needed by a file that was left out)
              needs libcodec.so.2 => this file (a guess)
            going by its name alone, it may be a rival of /app/libcodec.so.1

      """
    expect run_command("42") == CommandResult { exit_code: 3, stdout }
  })
}

test "a long list is cut short unless --all is given" with scenarios {
  many = library("a b c d e f g h i j k l")
  with_process([("/bin/app", many), ("/lib/libz.so", many)], () => {
    expect run_command("42").stdout
      .ends_with("j in [1] [2]\n      ... and 2 more, which --all lists\n")
    expect run_command("--all 42").stdout.ends_with("l in [1] [2]\n")
  })
}

test "a harmless overlap only gets its chains with --all" with scenarios {
  with_process([("/bin/app", library("f")), ("/lib/libz.so", library("f"))], () => {
    expect run_command("42").stdout.contains("\n\n  [1] /bin/app\n  [2] /lib/libz.so\n\n")
    expect run_command("--all 42").stdout.contains("1 export\n      probably opened with dlopen\n")
  })
}

test "a name can't control the terminal" with scenarios {
  hostile = library("x\u{1b}[2J")
  with_process([("/bin/app", hostile), ("/lib/libz.so", hostile)], () => {
    outcome = run_command("42")
    expect outcome.exit_code == 0 and outcome.stdout.ends_with("x\u{fffd}[2J in [1] [2]\n")
  })
}

test "a process that doesn't exist is an error of one line" with scenarios {
  with_rivals(() => {
    expect run_command("43")
      == CommandResult { exit_code: 2, stderr: "twocopies: process 43: there's no such process\n" }
  })
}

// Process 99999999 doesn't exist, so a row that names something else also shows what's checked
// first.
test "an error names what was wrong, and prints no report" with scenarios {
  list = "libcodec.so.1,libcodec.so.2"
  (arguments, named) = each(
    ("", "PID"),
    ("0", "PID"),
    ("viewer", "PID"),
    ("42 43", "too many arguments"),
    ("99999999", "99999999"),
    ("--all 99999999", "99999999"),
    ("-a 99999999", "99999999"),
    ("--verbose 99999999", "--verbose"),
    ("--bindings missing.log 99999999", "missing.log"),
    ("--bindings /app 99999999", "/app"),
    ("--bindings run.log 99999999", "99999999"),
    ("--bindings run.log", "PID"),
    ("99999999 --bindings", "--bindings"),
    ("--bindings run.log 42", "run.log: no line is a binding that process 42 made"),
    ("99999999 --accept", "--accept"),
    ("--accept libcodec.so.1 99999999", "libcodec.so.1"),
    ("--accept libcodec.so.1,libcodec.so.1 99999999", "libcodec.so.1,libcodec.so.1"),
    (
      "--accept libzip.so.1,libzip.so.2 --accept libcodec.so.1,,libcodec.so.2 99999999",
      "libcodec.so.1,,libcodec.so.2",
    ),
    ("--accept '' 99999999", `--accept "": a name is empty`),
    ("--accept {list} --accept libzip.so.1,libzip.so.2 99999999", "99999999"),
    ("--accept {list} --bindings missing.log 99999999", "missing.log"),
    ("--bindings missing.log --accept libcodec.so.1 99999999", "libcodec.so.1"),
    ("--bindings run.log --accept {list}, 99999999", "{list},"),
    ("--accept {list} --bindings run.log 99999999", "99999999"),
    ("--bindings run.log --accept {list}", "PID"),
  )

  log = log_line("./driver.so", "/app/libcodec.so.1", "f", 99999999)
    + log_line("/usr/libcodec.so.2", "r1/libcodec.so.1", "_ZZ7versionvE1v@V2", 99999999)
  with_rivals(() => {
    scenarios.write_file("run.log", log)
    run = run_command(arguments)
    expect run.exit_code == 2 and run.stdout == "" and run.stderr.contains(named)
  })
}

table Word | text: Str {
  f        | "f"
  f_1      | "f@V1"
  f_2      | "f@V2"
  g        | "g"
  g_1      | "g@V1"
}

table Fate     | is_evidence: Bool {
  untouched    | true
  mapped_twice | true
  linked       | true
  deleted      | false
  replaced     | false
}

// Files that are both versions of libz are rivals.
data Drawn { words: Set<Word>, is_libz: Bool, looks_up: Bool, fate: Fate }

fn Drawn.path(self, index: Int) -> Text {
  if @is_libz { "/lib/libz.so.{index}" } else { "/lib/other{index}.so" }
}

fn Drawn.contents(self) -> Library {
  library(@words.map(word => word.text).join(" "), lookups: if @looks_up { "f" } else { "" })
}

fn meet_fate(path: Str, fate: Fate) {
  match fate {
    :untouched => {}
    :mapped_twice => fake_process.add_to_map(fake_process.mapping_of(path))
    :linked => {
      file_details.make_hard_link(system.any_path(path), system.any_path("{path}.9"))
      fake_process.add_to_map(fake_process.mapping_of("{path}.9"))
    }
    :deleted => scenarios.remove_file(path)
    :replaced => fake_process.write(path, sample_elf.build(library("f g", lookups: "f")))
  }
}

// Each export is given as its file's path and a word such as f@V1.
data Findings {
  listed: Set<(Text, Text)> = Set(),
  colliding: Set<(Text, Text)> = Set(),
  left_out: Set<Text> = Set(),
}

fn compare_every_pair(files: [Drawn]) -> Findings {
  var findings = Findings {}
  for index, file in files {
    if not file.fate.is_evidence { findings.left_out.add(file.path(index)) }
    for other_index, other in files {
      if index == other_index or not file.fate.is_evidence or not other.fate.is_evidence {
        continue
      }

      for word in file.words {
        for other_word in other.words {
          ((name, tag), (other_name, other_tag)) = (word.text.cut('@'), other_word.text.cut('@'))
          if name != other_name { continue }
          findings.listed.add((file.path(index), word.text))
          if tag is none or other_tag is none or tag == other_tag {
            findings.colliding.add((file.path(index), word.text))
          }
        }
      }
    }
  }

  findings
}

fn read_report(text: Str) -> Findings {
  var findings = Findings {}, paths = Map<Text, Text>(), is_collision_list = false
  for line in text.lines() {
    match line.words().list()[..] {
      [path] if line.starts_with("  /") => findings.left_out.add(path)
      [label, path] if line.starts_with("  [") => paths[label] = path
      ["Could", "collide", ..] => is_collision_list = true
      ["Kept", "apart", ..] => is_collision_list = false
      [name, "in", ..] => for part, owners in line.split(';').list() {
        for owner in owners.words().filter(word => word.starts_with("[")) {
          (label, tag) = owner.trim_suffix(",").cut('@')
          export = (paths[label], "{name}{tag.map(it => "@{it}") else ""}")
          findings.listed.add(export)
          if is_collision_list and part == 0 { findings.colliding.add(export) }
        }
      }
      else => {}
    }
  }

  findings
}

test "what's printed matches a comparison of every pair of exports" (files: [Drawn; 4])
    with scenarios {
  paths = List.filled_by(files.size, index => files[index].path(index))
  with_process(
    List.filled_by(files.size, index => (paths[index][..], files[index].contents())),
    () => {
      for index, file in files {
        meet_fate(paths[index], file.fate) catch e { panic("{e}") }
      }

      run = run_command("--all 42")
      expected = compare_every_pair(files)
      expect read_report(run.stdout) == expected

      ranks = run.stdout.lines().filter_map(line => {
        ["HIGH", "MEDIUM", "LOW", "KEPT APART"].find_where(title => line.contains(". {title}: "))
      })

      likely = ranks.count(rank => rank <= 1)
      expect ranks.is_sorted() and run.stdout.contains("found {likely} likely clash")
      expect run.stdout.contains("Compared {4 - expected.left_out.size} of 4 loaded files")
      expect run.exit_code
        == if likely > 0 { 1 } else if expected.left_out.is_empty() { 0 } else { 3 }
    },
  )
}

// viewer needs [1]. Each plug-in needs [2], and looks up `wanted`.
fn report_on(
  plugins: [Text],
  names: Str,
  wanted: Str,
  log: Str,
  options: Str = "",
  environ: Str = "LD_BIND_NOW=1\0",
) -> CommandResult {
  var files: List<(Str, Library)> = [
    ("/app/viewer", Library { needed: ["libcodec.so.1"] }),
    ("/app/libcodec.so.1", Library { ..library(names), soname: "libcodec.so.1" }),
    ("/usr/libcodec.so.2", Library { ..library(names), soname: "libcodec.so.2" }),
  ]

  for path in plugins {
    files.push((path, Library { ..library("", wanted), needed: ["libcodec.so.2"] }))
  }

  var run = CommandResult {}
  with_process(files, () => {
    scenarios.write_file("run.log", log)
    scenarios.write_file("/proc/42/environ", environ)
    run = run_command("{options} --bindings run.log 42")
  })

  run
}

fn bound(asker: Str, target: Str, words: Str) -> Text {
  words.words().map(word => log_line(asker, target, word)).join("")
}

fn binding_lines(run: CommandResult) -> List<Text> {
  (_, rest) = run.stdout.cut_text("\n\n  Bindings:\n")
  (rest else "").lines().map(line => "{line.trim_prefix("      ")}")
}

test "a likely clash ends with a line for each asker and outcome" with scenarios {
  log = bound("/app/viewer", "/app/libcodec.so.1", "open")
    + bound("/usr/driver.so", "/app/libcodec.so.1", "open close open@V1 open unrelated")
    + bound("/usr/../usr/driver.so", "/usr/libcodec.so.2", "open")
    + bound("./gone.so", "/app/../app/viewer", "read")
    + bound("/usr/driver.so", "./gone.so", "close")
  run = report_on(["/usr/driver.so"], "open close read", "open close read", log)
  expect run.stdout.ends_with("""
          read in [1] [2], looked up

      Bindings:
          /usr/driver.so => [1] instead of [2] (2): close, open
          ./gone.so => /app/viewer (1): read
          /app/viewer => [1] (1): open
          /usr/driver.so => ./gone.so (1): close
          /usr/driver.so => [2] (1): open
          /usr/driver.so not in the log (1): read

    """)
}

test "a paragraph with no lines is left out" with scenarios {
  run = report_on(["/usr/driver.so"], "f", "", bound("/usr/driver.so", "/app/viewer", "other"))
  expect run.exit_code == 1 and run.stdout.ends_with("f in [1] [2]\n")
}

test "a line shows ten names, unless --all is given" with scenarios {
  (names, options, shown) = each(
    ("j i h g f e d c b a", "", "(10): a, b, c, d, e, f, g, h, i, j"),
    ("k j i h g f e d c b a", "", "(11): a, b, c, d, e, f, g, h, i, j, ..."),
    ("k j i h g f e d c b a", "--all", "(11): a, b, c, d, e, f, g, h, i, j, k"),
  )

  log = bound("/usr/a.so", "/app/libcodec.so.1", names)
  expect binding_lines(report_on(["/usr/a.so"], names, "", log, options))
    == ["/usr/a.so => [1] instead of [2] {shown}"]
}

test "only the lines that aren't crossed are cut at ten" with scenarios {
  plugins = List.filled_by(12, number => "/usr/plugin{number.zero_pad(2)}.so")
  log = plugins.reversed().map(path => bound(path, "/app/libcodec.so.1", "f")).join("")
  crossed = plugins.map(path => "{path} => [1] instead of [2] (1): f")
  others = plugins.map(path => "{path} not in the log (1): g")
  (options, rest) =
    each(("", others[..10] + ["... and 2 more, which --all lists"]), ("--all", others))
  expect binding_lines(report_on(plugins, "f g", "f g", log, options)) == crossed + rest
}

test "the summary and the exit code follow the log" with scenarios {
  (log, exit_code, verdict) = each(
    (bound("/usr/a.so", "/app/libcodec.so.1", "f"), 1, "1 likely clash.\n\n1. CROSSED: rival"),
    (bound("/usr/a.so", "/usr/libcodec.so.2", "f"), 1, "1 likely clash.\n\n1. HIGH: rival"),
    (
      bound("/usr/a.so", "/usr/libcodec.so.2", "f g"),
      0,
      "0 likely clashes.\n\n1. BOUND APART: rival",
    ),
  )

  run = report_on(["/usr/a.so"], "f g", "f g", log)
  expect run.exit_code == exit_code and run.stdout.contains(verdict)
}

test "the whole report on two accepted rivals" with scenarios {
  with_rivals(() => {
    stdout = """
      Process 42: /app/viewer
      Compared 4 of 4 loaded files, and found 0 likely clashes (1 accepted).

      1. LOW: rival versions of one library (accepted)

        [1] /app/libcodec.so.1
        [2] /usr/libcodec.so.2

        Could collide (3):
            open in [1] [2], looked up
            close in [1] [2](weak)
            seek in [1]@V1 [2]@V1; kept apart in [2]@V2

        Kept apart by version tags (1):
            read in [1]@V1 [2]@V2

      """
    expect run_command("--accept libcodec.so.1,libcodec.so.2 42")
      == CommandResult { exit_code: 0, stdout }
    expect run_command("--all --accept libcodec.so.1,libcodec.so.2 42").stdout
      .contains("needs libcodec.so.2 => this file")
  })
}

test "a list that accepts nothing changes nothing" with scenarios {
  with_rivals(() => {
    expect run_command("--accept libcodec.so.1,libx.so --accept libcodec.so.2,libx.so 42")
      == run_command("42")
  })
}

test "a further copy that's left out still isn't a clean bill of health" with scenarios {
  paths: List<Str> = ["/lib/libz.so.1", "/lib/libz.so.2", "/lib/libz.so.3"]
  with_process(paths.map(path => (path, library("f"))), () => {
    scenarios.remove_file("/lib/libz.so.3")
    run = run_command("--accept libz.so.1,libz.so.2 42")
    expect run.exit_code == 3 and run.stdout.contains("0 likely clashes (1 accepted).")
    expect run.stdout.contains("it may be a rival of /lib/libz.so.1")
  })
}

test "an accepted group has no Bindings paragraph, and one that the log holds back keeps it"
    with scenarios {
  (wanted, exit_code, lines) = each(
    ("", 0, List<Text>()),
    ("f", 1, ["./gone.so => [1] (1): f", "/usr/a.so not in the log (1): f"]),
  )

  log = bound("./gone.so", "/app/libcodec.so.1", "f")
  run = report_on(["/usr/a.so"], "f", wanted, log, "--all --accept libcodec.so.1,libcodec.so.2")
  expect run.exit_code == exit_code and binding_lines(run) == lines
}

const not_cleared = "not cleared: start the process with LD_BIND_NOW=1"

test "a group that only lacks LD_BIND_NOW says so, even after a list that's cut" with scenarios {
  plugins = List.filled_by(11, number => "/usr/plugin{number.zero_pad(2)}.so")
  log = plugins.map(path => bound(path, "/usr/libcodec.so.2", "f")).join("")
  environ = each("", "LD_BIND_NOW=\0", "OLD_LD_BIND_NOW=1\0", "LD_BIND_NOW=1\0LD_BIND_NOW=\0")
  run = report_on(plugins, "f", "f", log, "", environ)
  expect run.exit_code == 1 and run.stdout.contains("\n1. HIGH: ")
  expect binding_lines(run)[10..] == ["... and 1 more, which --all lists", not_cleared]
  expect report_on(plugins, "f", "f", log, "", "LD_BIND_NOW=0\0").exit_code == 0
}

test "accepting only needs LD_BIND_NOW if the group has a line" with scenarios {
  held_back: List<Text> = ["./gone.so => [1] (1): f", not_cleared]
  (name, exit_code, lines) = each(("other", 0, List<Text>()), ("f", 1, held_back))
  log = bound("./gone.so", "/app/libcodec.so.1", name)
  run = report_on([], "f", "", log, "--accept libcodec.so.1,libcodec.so.2", environ: "")
  expect run.exit_code == exit_code and binding_lines(run) == lines
}
