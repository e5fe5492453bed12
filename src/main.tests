// These tests run the real main on a simulated machine, for whole reports and for errors.
// exports_model.tests and logged_runs.tests run it too.
import server/scenarios { CommandResult, run_command }
import ./elf { Library }
import ./fake_process { log_line }
import ./sample_files { library }

pub fn with_process(files: [(Str, Library)], scene: fn()) {
  scenarios.run(main, autostart: false, () => {
    fake_process.start(files) catch e { panic("{e}") }
    scene()
  })
}

fn with_rivals(scene: fn()) {
  old_codec = library("close open read@V1 seek@V1", lookups: "open")
  new_codec = library("close? open read@V2 seek@V1 seek@V2")
  files: List<(Str, Library)> = [
    ("/app/viewer", Library { needed: ["libcodec.so.1"] }),
    ("/app/libcodec.so.1", Library { ..old_codec, soname: "libcodec.so.1" }),
    ("/usr/driver.so", Library { needed: ["libcodec.so.2"] }),
    ("/usr/libcodec.so.2", Library { ..new_codec, soname: "libcodec.so.2" }),
  ]

  with_process(files, scene)
}

test "the whole report on two rivals" with scenarios {
  with_rivals(() => {
    stdout = """
      Process 42: /app/viewer
      Compared 4 of 4 loaded files, and found 1 likely clash.

      1. HIGH: rival versions of one library

        [1] /app/libcodec.so.1
            soname libcodec.so.1, 4 exports
            from /app/viewer (the program)
              needs libcodec.so.1 => this file

        [2] /usr/libcodec.so.2
            soname libcodec.so.2, 5 exports
            from /usr/driver.so (probably opened with dlopen)
              needs libcodec.so.2 => this file

        Could collide (3):
            open in [1] [2], looked up
            close in [1] [2](weak)
            seek in [1]@V1 [2]@V1; kept apart in [2]@V2

        Kept apart by version tags (1):
            read in [1]@V1 [2]@V2

      """
    expect run_command("42") == CommandResult { exit_code: 1, stdout }
  })
}

test "a report that leaves a file out isn't a clean bill of health" with scenarios {
  with_rivals(() => {
    scenarios.remove_file("/usr/libcodec.so.2")
    stdout = """
      Process 42: /app/viewer
      Compared 3 of 4 loaded files, and found 0 likely clashes.

      LEFT OUT: these files' symbols weren't used, so a clash with one would be missed

        /usr/libcodec.so.2
            it's no longer on disk
            from /usr/driver.so (opened with dlopen, or needed by a file that was left out)
              needs libcodec.so.2 => this file (a guess)
            going by its name alone, it may be a rival of /app/libcodec.so.1

      """
    expect run_command("42") == CommandResult { exit_code: 3, stdout }
  })
}

test "a long list is cut short unless --all is given" with scenarios {
  many = library("a b c d e f g h i j k l")
  with_process([("/bin/app", many), ("/lib/libz.so", many)], () => {
    expect run_command("42").stdout
      .ends_with("j in [1] [2]\n      ... and 2 more, which --all lists\n")
    expect run_command("--all 42").stdout.ends_with("l in [1] [2]\n")
  })
}

test "a harmless overlap only gets its chains with --all" with scenarios {
  with_process([("/bin/app", library("f")), ("/lib/libz.so", library("f"))], () => {
    expect run_command("42").stdout.contains("\n\n  [1] /bin/app\n  [2] /lib/libz.so\n\n")
    expect run_command("--all 42").stdout.contains("1 export\n      probably opened with dlopen\n")
  })
}

test "a name can't control the terminal" with scenarios {
  hostile = library("x\u{1b}[2J")
  with_process([("/bin/app", hostile), ("/lib/libz.so", hostile)], () => {
    outcome = run_command("42")
    expect outcome.exit_code == 0 and outcome.stdout.ends_with("x\u{fffd}[2J in [1] [2]\n")
  })
}

test "the whole report on two accepted rivals" with scenarios {
  with_rivals(() => {
    stdout = """
      Process 42: /app/viewer
      Compared 4 of 4 loaded files, and found 0 likely clashes (1 accepted).

      1. LOW: rival versions of one library (accepted)

        [1] /app/libcodec.so.1
        [2] /usr/libcodec.so.2

        Could collide (3):
            open in [1] [2], looked up
            close in [1] [2](weak)
            seek in [1]@V1 [2]@V1; kept apart in [2]@V2

        Kept apart by version tags (1):
            read in [1]@V1 [2]@V2

      """
    expect run_command("--accept libcodec.so.1,libcodec.so.2 42")
      == CommandResult { exit_code: 0, stdout }
    expect run_command("--all --accept libcodec.so.1,libcodec.so.2 42").stdout
      .contains("needs libcodec.so.2 => this file")
  })
}

test "a list that accepts nothing changes nothing" with scenarios {
  with_rivals(() => {
    expect run_command("--accept libcodec.so.1,libx.so --accept libcodec.so.2,libx.so 42")
      == run_command("42")
  })
}

test "a further copy that's left out still isn't a clean bill of health" with scenarios {
  paths: List<Str> = ["/lib/libz.so.1", "/lib/libz.so.2", "/lib/libz.so.3"]
  with_process(paths.map(path => (path, library("f"))), () => {
    scenarios.remove_file("/lib/libz.so.3")
    run = run_command("--accept libz.so.1,libz.so.2 42")
    expect run.exit_code == 3 and run.stdout.contains("0 likely clashes (1 accepted).")
    expect run.stdout.contains("it may be a rival of /lib/libz.so.1")
  })
}

test "a process that doesn't exist is an error of one line" with scenarios {
  with_rivals(() => {
    expect run_command("43")
      == CommandResult { exit_code: 2, stderr: "twocopies: process 43: there's no such process\n" }
  })
}

// Process 99999999 doesn't exist, so a row that names something else also shows what's checked
// first.
test "an error names what was wrong, and prints no report" with scenarios {
  list = "libcodec.so.1,libcodec.so.2"
  (arguments, named) = each(
    ("", "PID"),
    ("0", "PID"),
    ("viewer", "PID"),
    ("42 43", "too many arguments"),
    ("99999999", "99999999"),
    ("--all 99999999", "99999999"),
    ("-a 99999999", "99999999"),
    ("--verbose 99999999", "--verbose"),
    ("--bindings missing.log 99999999", "missing.log"),
    ("--bindings /app 99999999", "/app"),
    ("--bindings run.log 99999999", "99999999"),
    ("--bindings run.log", "PID"),
    ("99999999 --bindings", "--bindings"),
    ("--bindings run.log 42", "run.log: no line is a binding that process 42 made"),
    ("99999999 --accept", "--accept"),
    ("--accept libcodec.so.1 99999999", "libcodec.so.1"),
    ("--accept libcodec.so.1,libcodec.so.1 99999999", "libcodec.so.1,libcodec.so.1"),
    (
      "--accept libzip.so.1,libzip.so.2 --accept libcodec.so.1,,libcodec.so.2 99999999",
      "libcodec.so.1,,libcodec.so.2",
    ),
    ("--accept '' 99999999", `--accept "": a name is empty`),
    ("--accept {list} --accept libzip.so.1,libzip.so.2 99999999", "99999999"),
    ("--accept {list} --bindings missing.log 99999999", "missing.log"),
    ("--bindings missing.log --accept libcodec.so.1 99999999", "libcodec.so.1"),
    ("--bindings run.log --accept {list}, 99999999", "{list},"),
    ("--accept {list} --bindings run.log 99999999", "99999999"),
    ("--bindings run.log --accept {list}", "PID"),
  )

  log = log_line("./driver.so", "/app/libcodec.so.1", "f", 99999999)
    + log_line("/usr/libcodec.so.2", "r1/libcodec.so.1", "_ZZ7versionvE1v@V2", 99999999)
  with_rivals(() => {
    scenarios.write_file("run.log", log)
    run = run_command(arguments)
    expect run.exit_code == 2 and run.stdout == "" and run.stderr.contains(named)
  })
}
