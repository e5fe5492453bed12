// These tests run main with --bindings, and check what it prints of the log.
import server/scenarios { CommandResult, run_command }
import ./elf { Library }
import ./fake_process { log_line }
import ./main { with_process }
import ./sample_files { library }

// viewer needs [1]. Each plug-in needs [2], and looks up `wanted`.
fn report_on(
  plugins: [Text],
  names: Str,
  wanted: Str,
  log: Str,
  options: Str = "",
  environ: Str = "LD_BIND_NOW=1\0",
) -> CommandResult {
  var files: List<(Str, Library)> = [
    ("/app/viewer", Library { needed: ["libcodec.so.1"] }),
    ("/app/libcodec.so.1", Library { ..library(names), soname: "libcodec.so.1" }),
    ("/usr/libcodec.so.2", Library { ..library(names), soname: "libcodec.so.2" }),
  ]

  for path in plugins {
    files.push((path, Library { ..library("", wanted), needed: ["libcodec.so.2"] }))
  }

  var run = CommandResult {}
  with_process(files, () => {
    scenarios.write_file("run.log", log)
    scenarios.write_file("/proc/42/environ", environ)
    run = run_command("{options} --bindings run.log 42")
  })

  run
}

fn bound(asker: Str, target: Str, words: Str) -> Text {
  words.words().map(word => log_line(asker, target, word)).join("")
}

fn binding_lines(run: CommandResult) -> List<Text> {
  (_, rest) = run.stdout.cut_text("\n\n  Bindings:\n")
  (rest else "").lines().map(line => "{line.trim_prefix("      ")}")
}

test "a likely clash ends with a line for each asker and outcome" with scenarios {
  log = bound("/app/viewer", "/app/libcodec.so.1", "open")
    + bound("/usr/driver.so", "/app/libcodec.so.1", "open close open@V1 open unrelated")
    + bound("/usr/../usr/driver.so", "/usr/libcodec.so.2", "open")
    + bound("./gone.so", "/app/../app/viewer", "read")
    + bound("/usr/driver.so", "./gone.so", "close")
  run = report_on(["/usr/driver.so"], "open close read", "open close read", log)
  expect run.stdout.ends_with("""
          read in [1] [2], looked up

      Bindings:
          /usr/driver.so => [1] instead of [2] (2): close, open
          ./gone.so => /app/viewer (1): read
          /app/viewer => [1] (1): open
          /usr/driver.so => ./gone.so (1): close
          /usr/driver.so => [2] (1): open
          /usr/driver.so not in the log (1): read

    """)
}

test "a paragraph with no lines is left out" with scenarios {
  run = report_on(["/usr/driver.so"], "f", "", bound("/usr/driver.so", "/app/viewer", "other"))
  expect run.exit_code == 1 and run.stdout.ends_with("f in [1] [2]\n")
}

test "a line shows ten names, unless --all is given" with scenarios {
  (names, options, shown) = each(
    ("j i h g f e d c b a", "", "(10): a, b, c, d, e, f, g, h, i, j"),
    ("k j i h g f e d c b a", "", "(11): a, b, c, d, e, f, g, h, i, j, ..."),
    ("k j i h g f e d c b a", "--all", "(11): a, b, c, d, e, f, g, h, i, j, k"),
  )

  log = bound("/usr/a.so", "/app/libcodec.so.1", names)
  expect binding_lines(report_on(["/usr/a.so"], names, "", log, options))
    == ["/usr/a.so => [1] instead of [2] {shown}"]
}

test "only the lines that aren't crossed are cut at ten" with scenarios {
  plugins = List.filled_by(12, number => "/usr/plugin{number.zero_pad(2)}.so")
  log = plugins.reversed().map(path => bound(path, "/app/libcodec.so.1", "f")).join("")
  crossed = plugins.map(path => "{path} => [1] instead of [2] (1): f")
  others = plugins.map(path => "{path} not in the log (1): g")
  (options, rest) =
    each(("", others[..10] + ["... and 2 more, which --all lists"]), ("--all", others))
  expect binding_lines(report_on(plugins, "f g", "f g", log, options)) == crossed + rest
}

test "the summary and the exit code follow the log" with scenarios {
  (log, exit_code, verdict) = each(
    (bound("/usr/a.so", "/app/libcodec.so.1", "f"), 1, "1 likely clash.\n\n1. CROSSED: rival"),
    (bound("/usr/a.so", "/usr/libcodec.so.2", "f"), 1, "1 likely clash.\n\n1. HIGH: rival"),
    (
      bound("/usr/a.so", "/usr/libcodec.so.2", "f g"),
      0,
      "0 likely clashes.\n\n1. BOUND APART: rival",
    ),
  )

  run = report_on(["/usr/a.so"], "f g", "f g", log)
  expect run.exit_code == exit_code and run.stdout.contains(verdict)
}

test "an accepted group has no Bindings paragraph, and one that the log holds back keeps it"
    with scenarios {
  (wanted, exit_code, lines) = each(
    ("", 0, List<Text>()),
    ("f", 1, ["./gone.so => [1] (1): f", "/usr/a.so not in the log (1): f"]),
  )

  log = bound("./gone.so", "/app/libcodec.so.1", "f")
  run = report_on(["/usr/a.so"], "f", wanted, log, "--all --accept libcodec.so.1,libcodec.so.2")
  expect run.exit_code == exit_code and binding_lines(run) == lines
}

const not_cleared = "not cleared: start the process with LD_BIND_NOW=1"

test "a group that only lacks LD_BIND_NOW says so, even after a list that's cut" with scenarios {
  plugins = List.filled_by(11, number => "/usr/plugin{number.zero_pad(2)}.so")
  log = plugins.map(path => bound(path, "/usr/libcodec.so.2", "f")).join("")
  environ = each("", "LD_BIND_NOW=\0", "OLD_LD_BIND_NOW=1\0", "LD_BIND_NOW=1\0LD_BIND_NOW=\0")
  run = report_on(plugins, "f", "f", log, "", environ)
  expect run.exit_code == 1 and run.stdout.contains("\n1. HIGH: ")
  expect binding_lines(run)[10..] == ["... and 1 more, which --all lists", not_cleared]
  expect report_on(plugins, "f", "f", log, "", "LD_BIND_NOW=0\0").exit_code == 0
}

test "accepting only needs LD_BIND_NOW if the group has a line" with scenarios {
  held_back: List<Text> = ["./gone.so => [1] (1): f", not_cleared]
  (name, exit_code, lines) = each(("other", 0, List<Text>()), ("f", 1, held_back))
  log = bound("./gone.so", "/app/libcodec.so.1", name)
  run = report_on([], "f", "", log, "--accept libcodec.so.1,libcodec.so.2", environ: "")
  expect run.exit_code == exit_code and binding_lines(run) == lines
}
