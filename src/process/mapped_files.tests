import system { Disk, FakeDisk }
import tasks
import unix { FakeProcess }
import ../elf { Export, Library }
import ../fake_process { add_to_map, mapping_of, write }
import ../sample_elf

with Fs, Disk, FileInfo, FileControl = FakeDisk.new(), Process = FakeProcess.new()

test "a file that has been replaced or deleted is left out" {
  start()
  write(codec_path, sample_elf.build(codec))
  expect library_contents() == [:left_out(:doubted(:replaced))]
  io.remove(system.any_path(codec_path))
  expect library_contents() == [:left_out(:deleted)]
}

test "a file is still read if one of its names is left" {
  start()
  file_details.make_hard_link(system.any_path(codec_path), "/lib/alias.so")
  add_to_map(mapping_of("/lib/alias.so"))
  write(codec_path, "something else")
  expect library_contents() == [:library(codec)]
}

test "a container's file is read, and not the host's file at the same path" {
  start()
  io.make_folders("/container/lib")
  io.rename(system.any_path(codec_path), "/container/lib/libcodec.so")
  write(codec_path, sample_elf.build(Library {}))
  io.remove("/proc/42/root")
  fake_process.link("/container", "/proc/42/root")
  expect library_contents() == [:library(codec)]
}

test "a damaged library is reported, and a file that's no library is ignored" {
  start()
  write("/lib/short.so", sample_elf.build(codec)[..300])
  write("/lib/font.ttf", "glyphs")
  add_to_map(mapping_of("/lib/short.so") + mapping_of("/lib/font.ttf"))
  expect library_contents() == [:library(codec), :left_out(:damaged(:truncated))]
}

test "a file in segments, with no code or written pages, is only listed if it's no longer the same" {
  start()
  write("/lib/idle.so", sample_elf.build(codec))
  part = mapping_of("/lib/idle.so").replace("r-xp", "r--p").replace("4 kB", "0 kB")
  add_to_map("{part}{part}VmFlags: rd ac\n")
  expect library_contents() == [:library(codec)]
  io.remove("/lib/idle.so")
  expect library_contents() == [:left_out(:deleted), :library(codec)]
}

test "a file that can't be opened isn't called deleted" {
  start()
  file_details.chmod(system.any_path(codec_path), 0)
  expect library_contents() == [:left_out(:unreadable(:denied))]
}

test "a file is left out if reading it fails by both of its paths" {
  start()
  Disk.read_at.answer_next(:failed(:busy))
  expect take_snapshot(42).is_complete()

  for _ in 0..2 { Disk.read_at.answer_next(:failed(:busy)) }
  expect take_snapshot(42).files.map(file => file.contents)
    == [:left_out(:unreadable(:busy)), :library(codec)]
}

// Another program's ways of changing a file and keeping its inode.
type Meddling = patch | patch_and_backdate | truncate

// Changes a file just before one of the reads of it.
type Meddler { meddling: Meddling, file: io.File, reads_left: Int }

fn Meddler.meddle(self) {
  date = @file.stat().modified
  rival = sample_elf.build(Library { exports: [Export { name: "rival_open" }] })
  if @meddling is :truncate { @file.resize(0) } else { @file.write_at(0, rival) }
  if @meddling is :patch_and_backdate { file_details.set_metadata(@file, modified: date) }
}

Meddler is Disk {
  fn read_at(edit self, file: system.OpenFile, at: Int, edit into: [u8]) -> Disk.read_at {
    if Disk.stat_file(file) == Disk.stat_file(@file.handle) {
      if @reads_left == 0 {
        @meddle() catch e { panic("{e}") }
      }

      @reads_left -= 1
    }

    Disk.read_at(file, at, edit into)
  }

  forward open, open_like, open_to_change, open_above, save_target, draft, draft_in_turn, draft_like
  forward create_to_replace, publish, copy_range, read_at_yielding, write_at, sync, sync_yielding
  forward resize, reserve, truncate_and_reopen, size, stat_file, lock, is_locked, sync_parent
  forward unlink, keep_open, free_space, close, real_path
}

test "a file that changes at any point while it's being read is left out" {
  start()
  file = io.open_to_write(system.any_path(codec_path))
  _ = tasks.sleep(1s)
  var meddler = Meddler { meddling: each(Meddling.all), file, reads_left: each(0..8) }
  with Disk = edit meddler { expect library_contents() == [:left_out(:changed_meanwhile)] }
}
