import system { Disk, FakeDisk }
import unix { FakeProcess }
import ./elf { Export, Library }
import ./binding_log { Binding }
import ./fake_process { Stat, add_to_map, log_line, mapping_of, write, write_stat }
import ./sample_elf

with Fs, Disk, FileInfo, FileControl = FakeDisk.new(), Process = FakeProcess.new()

const codec = Library { exports: [Export { name: "codec_open" }] }
const codec_path = "/lib/libcodec.so"

fn start() {
  fake_process.start([("/bin/app", Library {}), (codec_path, codec)])
}

fn library_contents() -> List<Contents> { take_snapshot(42).files[1..].map(file => file.contents) }

test "the program and its libraries are read" {
  start()
  expect take_snapshot(42).program == 0
  expect library_contents() == [:library(codec)]
}

test "a file that's unloaded during the snapshot is left out" {
  start()
  Fs.read.answer_next(:ok(io.read("/proc/42/smaps")))
  write("/proc/42/smaps", mapping_of("/bin/app"))
  expect library_contents() == [:left_out(:changed_meanwhile)]
}

test "a file that's copied over after the map was read is left out" {
  start()
  Fs.read.answer_next(:ok(io.read("/proc/42/smaps")))
  write("/proc/42/smaps", mapping_of("/bin/app") + mapping_of(codec_path).replace("4 kB", "0 kB"))
  expect library_contents() == [:left_out(:changed_meanwhile)]
}

test "a file that had no relocated pages to lose is kept" {
  start()
  relocated = io.read_text("/proc/42/smaps")
  unrelocated = relocated.replace("4 kB", "0 kB")
  write("/proc/42/smaps", each(relocated, unrelocated))
  Fs.read.answer_next(:ok(copy unrelocated.bytes))
  expect library_contents() == [:library(codec)]
}

test "a file that was overwritten before a thread began is left out, given that thread's id" {
  start()
  io.make_folders("/proc/43/task")
  for name in ["stat", "status", "mountinfo", "environ"] {
    write("/proc/43/{name}", io.read("/proc/42/{name}"))
  }

  write("/proc/43/smaps", mapping_of(codec_path).replace("4 kB", "0 kB"))
  write_stat("42", Stat { ticks: 0 })
  expect take_snapshot(43).files.map(file => file.contents) == [:left_out(:doubted(:overwritten))]
}

test "a process that exits during the snapshot gets no report" {
  start()
  Fs.read.answer_next(:ok(io.read("/proc/42/smaps")))
  write("/proc/42/smaps", "")
  expect take_snapshot(42) fails Problem.no_memory
}

test "a process that can't be examined says why" {
  start()
  expect take_snapshot(43) fails Problem.no_such_process
  write("/proc/42/smaps", "")
  expect take_snapshot(42) fails Problem.no_memory
  file_details.chmod("/proc/42/smaps", 0)
  expect take_snapshot(42) fails Problem.denied
}

test "a plug-in's answer is a guess if the name leads elsewhere on another file's search path" {
  fake_process.start([
    ("/bin/app", Library { runpath: "/missing:/links" }),
    (codec_path, codec),
    ("/opt/libz.so", Library {}),
    ("/opt/plug.so", Library { needed: ["libz.so"], runpath: "$ORIGIN" }),
  ])
  expect take_snapshot(42).requests.map(each => (each.answer, each.is_guess)) == [(2, false)]

  io.make_folders("/links")
  fake_process.link(codec_path, "/links/libz.so")
  file_details.chmod("/links", each(0o700, 0o100))  // The second can be searched, but not listed.
  expect take_snapshot(42).requests.map(each => (each.answer, each.is_guess)) == [(2, true)]
}

test "a program that the loader was given by a link looks beside the link" {
  fake_process.start([
    ("/lib/ld.so", Library {}),
    ("/a/libz.so", Library {}),
    ("/b/libz.so", Library {}),
    ("/b/viewer", Library { is_program: true, needed: ["libz.so"], runpath: "$ORIGIN" }),
  ])
  write("/proc/42/cmdline", "ld.so\0/a/viewer\0")
  expect take_snapshot(42).requests.map(each => (each.asker, each.answer)) == [(2, 1)]

  fake_process.link("/b/viewer", "/a/viewer")
  expect take_snapshot(42).requests.map(each => (each.asker, each.answer)) == [(2, 0)]
}

fn bindings_in(log: Str, id: Pid = 42) -> Bindings {
  write("/logs/run", log)
  take_snapshot(id, binding_log.open("/logs/run")).log?.bindings else panic("a log was given")
}

test "only the process's own whole lines count, even given a thread's id" {
  start()
  fake_process.link("/proc/42", "/proc/43")
  line = log_line("/bin/app", codec_path, "f@V1")
  others = [43, 4, 142, 420].map(pid => log_line("/bin/app", codec_path, "g", pid)).join("")
  unfinished = log_line("/bin/app", codec_path, "h").trim_suffix("\n")
  binding = Binding { asker: :file(0), target: :file(1), tag: "V1" }
  expect bindings_in("hello\n{others}{line}\n{unfinished}", each(42, 43))
      .entry_list()
      .map(entry => (entry.key, entry.value))
    == [("f", [binding])]
}

// The file that the log's path is taken for.
fn place_of(path: Str) -> binding_log.Place { bindings_in(log_line(path, path, "f"))["f"][0].asker }

test "a path in the log is followed as the process would follow it" {
  start()
  fake_process.link("/bin", "/proc/42/cwd")
  fake_process.link("../lib", "/bin/link")
  expect place_of(each(codec_path, "./link/libcodec.so", "/bin/../lib//libcodec.so")) == :file(1)
}

test "a path through /proc/self is the process's, and not ours" {
  start()
  io.make_folders("/proc/42/fd")
  fake_process.link(codec_path, "/proc/42/fd/7")
  expect place_of(each("/proc/self/fd/7", "/dev/fd/7")) == :file(1)
}

test "the program is known by the name that it was started by, wherever that leads now" {
  start()
  fake_process.link("/lib", "/proc/42/cwd")
  name = each("viewer", "./app", "libcodec.so", "")
  write("/proc/42/cmdline", "{name}\0argument\0")
  expect place_of(name) == :file(0) and place_of("/bin/app") == :file(0)
  expect place_of("argument") == :unread("argument")

  file_details.chmod("/bin/app", 0)
  expect place_of(name) == :unread(name)
}

test "after a start through the loader, its own name isn't the program's" {
  fake_process.start([("/lib/ld.so", Library {}), ("/bin/app", Library { is_program: true })])
  write("/proc/42/cmdline", "/lib/ld.so\0./app\0")
  expect place_of("./app") == :file(0) and place_of("/lib/ld.so") == :file(1)
}

test "a path that leads to no file that was read keeps its spelling" {
  start()
  write("/lib/idle.so", sample_elf.build(codec))
  write("/lib/short.so", sample_elf.build(codec)[..300])
  add_to_map(mapping_of("/lib/short.so"))
  path = each("linux-vdso.so.1", "/lib/./idle.so", "/lib/./short.so", "/lib", "")
  expect place_of(path) == :unread(path)
}

test "a process that exits while its log is read gets no report" {
  start()
  write("/logs/run", log_line("/bin/app", codec_path, "f"))
  target = Target { thread: 42 }
  write("/proc/42/smaps", "")
  expect target.read_bindings(
    binding_log.open("/logs/run"),
    42,
    [],
    none,
    false,
  ) fails Problem.no_memory
}
