// These tests run the real main on a simulated machine.
import server/scenarios { CommandResult, run_command }
import ./elf { Library }
import ./fake_process
import ./sample_files { library }

fn with_process(files: [(Str, Library)], scene: fn()) {
  scenarios.run(main, autostart: false, () => {
    fake_process.start(files) catch e { panic("{e}") }
    scene()
  })
}

fn with_rivals(scene: fn()) {
  old_codec = library("close open read@V1 seek@V1", lookups: "open")
  new_codec = library("close? open read@V2 seek@V1 seek@V2")
  files: List<(Str, Library)> = [
    ("/app/viewer", Library { needed: ["libcodec.so.1"] }),
    ("/app/libcodec.so.1", Library { ..old_codec, soname: "libcodec.so.1" }),
    ("/usr/driver.so", Library { needed: ["libcodec.so.2"] }),
    ("/usr/libcodec.so.2", Library { ..new_codec, soname: "libcodec.so.2" }),
  ]

  with_process(files, scene)
}

test "the whole report on two rivals" with scenarios {
  with_rivals(() => {
    stdout = """
      Process 42: /app/viewer
      Compared 4 of 4 loaded files, and found 1 likely clash.

      1. HIGH: rival versions of one library

        [1] /app/libcodec.so.1
            soname libcodec.so.1, 4 exports
            from /app/viewer (the program)
              needs libcodec.so.1 => this file

        [2] /usr/libcodec.so.2
            soname libcodec.so.2, 5 exports
            from /usr/driver.so (probably opened with dlopen)
              needs libcodec.so.2 => this file

        Could collide (3):
            open in [1] [2], looked up
            close in [1] [2](weak)
            seek in [1]@V1 [2]@V1; kept apart in [2]@V2

        Kept apart by version tags (1):
            read in [1]@V1 [2]@V2

      """
    expect run_command("42") == CommandResult { exit_code: 1, stdout }
  })
}

test "a report that leaves a file out isn't a clean bill of health" with scenarios {
  with_rivals(() => {
    scenarios.remove_file("/usr/libcodec.so.2")
    stdout = """
      Process 42: /app/viewer
      Compared 3 of 4 loaded files, and found 0 likely clashes.

      LEFT OUT: these files' symbols weren't used, so a clash with one would be missed

        /usr/libcodec.so.2
            it's no longer on disk
            from /usr/driver.so (opened with dlopen, or needed by a file that was left out)
              needs libcodec.so.2 => this file (a guess)
            going by its name alone, it may be a rival of /app/libcodec.so.1

      """
    expect run_command("42") == CommandResult { exit_code: 3, stdout }
  })
}

test "a long list is cut short unless --all is given" with scenarios {
  many = library("a b c d e f g h i j k l")
  with_process([("/bin/app", many), ("/lib/libz.so", many)], () => {
    expect run_command("42").stdout
      .ends_with("j in [1] [2]\n      ... and 2 more, which --all lists\n")
    expect run_command("--all 42").stdout.ends_with("l in [1] [2]\n")
  })
}

test "a harmless overlap only gets its chains with --all" with scenarios {
  with_process([("/bin/app", library("f")), ("/lib/libz.so", library("f"))], () => {
    expect run_command("42").stdout.contains("\n\n  [1] /bin/app\n  [2] /lib/libz.so\n\n")
    expect run_command("--all 42").stdout.contains("1 export\n      probably opened with dlopen\n")
  })
}

test "a name can't control the terminal" with scenarios {
  hostile = library("x\u{1b}[2J")
  with_process([("/bin/app", hostile), ("/lib/libz.so", hostile)], () => {
    outcome = run_command("42")
    expect outcome.exit_code == 0 and outcome.stdout.ends_with("x\u{fffd}[2J in [1] [2]\n")
  })
}

test "mistakes exit with 2" with scenarios {
  with_rivals(() => {
    expect run_command("43")
      == CommandResult { exit_code: 2, stderr: "twocopies: process 43: there's no such process\n" }
    for arguments in ["", "0", "viewer", "42 43"] { expect run_command(arguments).exit_code == 2 }
  })
}
