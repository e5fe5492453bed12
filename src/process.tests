import system { Disk, FakeDisk }
import tasks
import unix { FakeProcess }
import ./elf { Export, Library }
import ./binding_log { Binding }
import ./fake_process { Stat, add_to_map, log_line, mapping_of, write, write_stat }
import ./sample_elf

with Fs, Disk, FileInfo, FileControl = FakeDisk.new(), Process = FakeProcess.new()

const codec = Library { exports: [Export { name: "codec_open" }] }
const codec_path = "/lib/libcodec.so"

fn start() {
  fake_process.start([("/bin/app", Library {}), (codec_path, codec)])
}

fn library_contents() -> List<Contents> { take_snapshot(42).files[1..].map(file => file.contents) }

test "the program and its libraries are read" {
  start()
  expect take_snapshot(42).program == 0
  expect library_contents() == [:library(codec)]
}

test "a file that has been replaced or deleted is left out" {
  start()
  write(codec_path, sample_elf.build(codec))
  expect library_contents() == [:left_out(:doubted(:replaced))]
  io.remove(system.any_path(codec_path))
  expect library_contents() == [:left_out(:deleted)]
}

test "a file is still read if one of its names is left" {
  start()
  file_details.make_hard_link(system.any_path(codec_path), "/lib/alias.so")
  add_to_map(mapping_of("/lib/alias.so"))
  write(codec_path, "something else")
  expect library_contents() == [:library(codec)]
}

test "a container's file is read, and not the host's file at the same path" {
  start()
  io.make_folders("/container/lib")
  io.rename(system.any_path(codec_path), "/container/lib/libcodec.so")
  write(codec_path, sample_elf.build(Library {}))
  io.remove("/proc/42/root")
  fake_process.link("/container", "/proc/42/root")
  expect library_contents() == [:library(codec)]
}

test "a damaged library is reported, and a file that's no library is ignored" {
  start()
  write("/lib/short.so", sample_elf.build(codec)[..300])
  write("/lib/font.ttf", "glyphs")
  add_to_map(mapping_of("/lib/short.so") + mapping_of("/lib/font.ttf"))
  expect library_contents() == [:library(codec), :left_out(:damaged(:truncated))]
}

test "a file in segments, with no code or written pages, is only listed if it's no longer the same" {
  start()
  write("/lib/idle.so", sample_elf.build(codec))
  part = mapping_of("/lib/idle.so").replace("r-xp", "r--p").replace("4 kB", "0 kB")
  add_to_map("{part}{part}VmFlags: rd ac\n")
  expect library_contents() == [:library(codec)]
  io.remove("/lib/idle.so")
  expect library_contents() == [:left_out(:deleted), :library(codec)]
}

test "a file that can't be opened isn't called deleted" {
  start()
  file_details.chmod(system.any_path(codec_path), 0)
  expect library_contents() == [:left_out(:unreadable(:denied))]
}

test "a file is left out if reading it fails by both of its paths" {
  start()
  Disk.read_at.answer_next(:failed(:busy))
  expect take_snapshot(42).is_complete()

  for _ in 0..2 { Disk.read_at.answer_next(:failed(:busy)) }
  expect take_snapshot(42).files.map(file => file.contents)
    == [:left_out(:unreadable(:busy)), :library(codec)]
}

test "a file that's unloaded during the snapshot is left out" {
  start()
  Fs.read.answer_next(:ok(io.read("/proc/42/smaps")))
  write("/proc/42/smaps", mapping_of("/bin/app"))
  expect library_contents() == [:left_out(:changed_meanwhile)]
}

test "a file that's copied over after the map was read is left out" {
  start()
  Fs.read.answer_next(:ok(io.read("/proc/42/smaps")))
  write("/proc/42/smaps", mapping_of("/bin/app") + mapping_of(codec_path).replace("4 kB", "0 kB"))
  expect library_contents() == [:left_out(:changed_meanwhile)]
}

test "a file that had no relocated pages to lose is kept" {
  start()
  relocated = io.read_text("/proc/42/smaps")
  unrelocated = relocated.replace("4 kB", "0 kB")
  write("/proc/42/smaps", each(relocated, unrelocated))
  Fs.read.answer_next(:ok(copy unrelocated.bytes))
  expect library_contents() == [:library(codec)]
}

test "a file that was overwritten before a thread began is left out, given that thread's id" {
  start()
  io.make_folders("/proc/43/task")
  for name in ["stat", "status", "mountinfo", "environ"] {
    write("/proc/43/{name}", io.read("/proc/42/{name}"))
  }

  write("/proc/43/smaps", mapping_of(codec_path).replace("4 kB", "0 kB"))
  write_stat("42", Stat { ticks: 0 })
  expect take_snapshot(43).files.map(file => file.contents) == [:left_out(:doubted(:overwritten))]
}

table Parent       | is_seen: Bool {
  alive            | true
  lost_main_thread | true
  gone             | false
  hidden           | false
  runs_other       | false
}

// Process 42 was forked from 41, and that from 40. Each started at a hundred ticks times its id.
test "a forked process is judged from its oldest forebear that still runs its program" {
  (parent, grandparent) = (each(Parent.all), each(Parent.all))
  has_started_program = each(40, 41, 42)
  for (pid, state) in [(40, grandparent), (41, parent), (42, Parent.alive)] {
    if state is :gone { continue }
    stack = if state is :hidden { 0 } else if state is :runs_other { 8 } else { 7 }
    main_thread = Stat {
      ticks: pid * 100,
      parent: pid - 1,
      is_forked: pid > has_started_program,
      stack: if state is :lost_main_thread { 0 } else { stack },
    }

    write_stat("{pid}", main_thread)
    write_stat("{pid}/task/{pid}", main_thread)
    write_stat("{pid}/task/99", Stat { ticks: 9900, parent: pid - 1, is_forked: true, stack })
  }

  oldest = max(
    has_started_program,
    if not parent.is_seen { 42 } else if grandparent.is_seen { 40 } else { 41 },
  )
  found = read_start(42)
  expect found.is_known == (oldest == has_started_program)

  (earliest, latest) = (found.earliest.moment(), found.latest.moment())
  booted = Clock.now() - 1us * (Process.read_clock(:since_boot) / 1000)
  expect latest == booted + 1s * oldest + 10ms
  expect earliest == if found.is_known { latest - 20ms } else { booted - 10ms }
}

test "a process that exits during the snapshot gets no report" {
  start()
  Fs.read.answer_next(:ok(io.read("/proc/42/smaps")))
  write("/proc/42/smaps", "")
  expect take_snapshot(42) fails Problem.no_memory
}

test "a process that can't be examined says why" {
  start()
  expect take_snapshot(43) fails Problem.no_such_process
  write("/proc/42/smaps", "")
  expect take_snapshot(42) fails Problem.no_memory
  file_details.chmod("/proc/42/smaps", 0)
  expect take_snapshot(42) fails Problem.denied
}

// Another program's ways of changing a file and keeping its inode.
type Meddling = patch | patch_and_backdate | truncate

// Changes a file just before one of the reads of it.
type Meddler { meddling: Meddling, file: io.File, reads_left: Int }

fn Meddler.meddle(self) {
  date = @file.stat().modified
  rival = sample_elf.build(Library { exports: [Export { name: "rival_open" }] })
  if @meddling is :truncate { @file.resize(0) } else { @file.write_at(0, rival) }
  if @meddling is :patch_and_backdate { file_details.set_metadata(@file, modified: date) }
}

Meddler is Disk {
  fn read_at(edit self, file: system.OpenFile, at: Int, edit into: [u8]) -> Disk.read_at {
    if Disk.stat_file(file) == Disk.stat_file(@file.handle) {
      if @reads_left == 0 {
        @meddle() catch e { panic("{e}") }
      }

      @reads_left -= 1
    }

    Disk.read_at(file, at, edit into)
  }

  forward open, open_like, open_to_change, open_above, save_target, draft, draft_in_turn, draft_like
  forward create_to_replace, publish, copy_range, read_at_yielding, write_at, sync, sync_yielding
  forward resize, reserve, truncate_and_reopen, size, stat_file, lock, is_locked, sync_parent
  forward unlink, keep_open, free_space, close, real_path
}

test "a file that changes at any point while it's being read is left out" {
  start()
  file = io.open_to_write(system.any_path(codec_path))
  _ = tasks.sleep(1s)
  var meddler = Meddler { meddling: each(Meddling.all), file, reads_left: each(0..8) }
  with Disk = edit meddler { expect library_contents() == [:left_out(:changed_meanwhile)] }
}

test "a plug-in's answer is a guess if the name leads elsewhere on another file's search path" {
  fake_process.start([
    ("/bin/app", Library { runpath: "/missing:/links" }),
    (codec_path, codec),
    ("/opt/libz.so", Library {}),
    ("/opt/plug.so", Library { needed: ["libz.so"], runpath: "$ORIGIN" }),
  ])
  expect take_snapshot(42).requests.map(each => (each.answer, each.is_guess)) == [(2, false)]

  io.make_folders("/links")
  fake_process.link(codec_path, "/links/libz.so")
  file_details.chmod("/links", each(0o700, 0o100))  // The second can be searched, but not listed.
  expect take_snapshot(42).requests.map(each => (each.answer, each.is_guess)) == [(2, true)]
}

test "a program that the loader was given by a link looks beside the link" {
  fake_process.start([
    ("/lib/ld.so", Library {}),
    ("/a/libz.so", Library {}),
    ("/b/libz.so", Library {}),
    ("/b/viewer", Library { is_program: true, needed: ["libz.so"], runpath: "$ORIGIN" }),
  ])
  write("/proc/42/cmdline", "ld.so\0/a/viewer\0")
  expect take_snapshot(42).requests.map(each => (each.asker, each.answer)) == [(2, 1)]

  fake_process.link("/b/viewer", "/a/viewer")
  expect take_snapshot(42).requests.map(each => (each.asker, each.answer)) == [(2, 0)]
}

fn bindings_in(log: Str, id: Pid = 42) -> Bindings {
  write("/logs/run", log)
  take_snapshot(id, binding_log.open("/logs/run")).log?.bindings else panic("a log was given")
}

test "only the process's own whole lines count, even given a thread's id" {
  start()
  fake_process.link("/proc/42", "/proc/43")
  line = log_line("/bin/app", codec_path, "f@V1")
  others = [43, 4, 142, 420].map(pid => log_line("/bin/app", codec_path, "g", pid)).join("")
  unfinished = log_line("/bin/app", codec_path, "h").trim_suffix("\n")
  binding = Binding { asker: :file(0), target: :file(1), tag: "V1" }
  expect bindings_in("hello\n{others}{line}\n{unfinished}", each(42, 43))
      .entry_list()
      .map(entry => (entry.key, entry.value))
    == [("f", [binding])]
}

// The file that the log's path is taken for.
fn place_of(path: Str) -> binding_log.Place { bindings_in(log_line(path, path, "f"))["f"][0].asker }

test "a path in the log is followed as the process would follow it" {
  start()
  fake_process.link("/bin", "/proc/42/cwd")
  fake_process.link("../lib", "/bin/link")
  expect place_of(each(codec_path, "./link/libcodec.so", "/bin/../lib//libcodec.so")) == :file(1)
}

test "a path through /proc/self is the process's, and not ours" {
  start()
  io.make_folders("/proc/42/fd")
  fake_process.link(codec_path, "/proc/42/fd/7")
  expect place_of(each("/proc/self/fd/7", "/dev/fd/7")) == :file(1)
}

test "the program is known by the name that it was started by, wherever that leads now" {
  start()
  fake_process.link("/lib", "/proc/42/cwd")
  name = each("viewer", "./app", "libcodec.so", "")
  write("/proc/42/cmdline", "{name}\0argument\0")
  expect place_of(name) == :file(0) and place_of("/bin/app") == :file(0)
  expect place_of("argument") == :unread("argument")

  file_details.chmod("/bin/app", 0)
  expect place_of(name) == :unread(name)
}

test "after a start through the loader, its own name isn't the program's" {
  fake_process.start([("/lib/ld.so", Library {}), ("/bin/app", Library { is_program: true })])
  write("/proc/42/cmdline", "/lib/ld.so\0./app\0")
  expect place_of("./app") == :file(0) and place_of("/lib/ld.so") == :file(1)
}

test "a path that leads to no file that was read keeps its spelling" {
  start()
  write("/lib/idle.so", sample_elf.build(codec))
  write("/lib/short.so", sample_elf.build(codec)[..300])
  add_to_map(mapping_of("/lib/short.so"))
  path = each("linux-vdso.so.1", "/lib/./idle.so", "/lib/./short.so", "/lib", "")
  expect place_of(path) == :unread(path)
}

test "a process that exits while its log is read gets no report" {
  start()
  write("/logs/run", log_line("/bin/app", codec_path, "f"))
  target = Target { thread: 42, start: read_start(42), mounts: Map() }
  write("/proc/42/smaps", "")
  expect target.read_bindings(
    binding_log.open("/logs/run"),
    42,
    [],
    none,
    false,
  ) fails Problem.no_memory
}
