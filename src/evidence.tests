import ./loading { Signs }

const before = FileTime.from_seconds(10)
const around = FileTime.from_seconds(50)
const after = FileTime.from_seconds(90)
const start = Start { earliest: FileTime.from_seconds(49), latest: FileTime.from_seconds(51) }

const id = FileId { device: 0x801, inode: 7 }

const mapped = MappedFile {
  id,
  name: "/libz.so",
  other_names: [],
  signs: Signs { has_code: true, has_written_pages: true, has_segments: true },
}

const truncated = MappedFile { ..mapped, signs: Signs { has_code: true, has_segments: true } }

const untouched = OnDisk {
  id,
  mount: none,
  size: 1,
  created: before,
  modified: before,
  changed: before,
  accessed: around,
}

const overlay = Mount { device: 40, is_overlay: true }

fn judge(disk: OnDisk) -> Doubt? { doubt(mapped, disk, start) }

test "an inode number only counts on its own file system" {
  expect judge(OnDisk { ..untouched, id: FileId { ..id, inode: 8 } }) == :replaced

  other = OnDisk { ..untouched, id: FileId { ..id, device: 40 } }
  expect judge(other) == :replaced
  expect judge(OnDisk { ..other, mount: Mount { device: 40, is_overlay: false } }) == :replaced
  expect judge(OnDisk { ..other, mount: Mount { device: 0x801, is_overlay: false } }) is none
  expect judge(OnDisk { ..other, mount: overlay }) is none
}

test "a write in place is noticed, even if the date is put back and the file is read again" {
  written = OnDisk {
    ..untouched,
    created: each(some(before), some(around), none),
    modified: each(before, after),
    changed: after,
    accessed: each(around, after),
  }

  expect judge(written) == :modified
}

test "a date in the future isn't a change" {
  expect judge(OnDisk { ..untouched, modified: after }) is none
}

test "a change as the process starts is trusted, with a warning if no read came after it" {
  disk = OnDisk { ..untouched, changed: each(start.earliest, start.latest), accessed: before }
  expect judge(disk) is none and is_unsure(disk, start)
  expect not is_unsure(OnDisk { ..disk, accessed: disk.changed }, start)
}

test "where the start isn't known, a change before the fork is unsure even if it was read" {
  unknown = Start { ..start, earliest: FileTime.from_seconds(20), is_known: false }
  disk = OnDisk { ..untouched, changed: each(unknown.earliest, unknown.latest), accessed: after }
  expect doubt(mapped, disk, unknown) is none and is_unsure(disk, unknown)
  expect doubt(truncated, disk, unknown) == :overwritten
  expect doubt(mapped, OnDisk { ..disk, changed: after }, unknown) == :modified
  expect doubt(mapped, untouched, unknown) is none and not is_unsure(untouched, unknown)
}

test "a copy over the file is noticed, even if it keeps the old date" {
  disk = OnDisk { ..untouched, changed: each(around, after) }
  expect doubt(truncated, disk, start) == :overwritten
}

test "a file that's newer than the process is trusted until it's changed, except on an overlay" {
  unpacked = OnDisk {
    ..untouched,
    created: after,
    modified: after,
    changed: after,
    accessed: after,
  }

  expect judge(unpacked) is none and is_unsure(unpacked, start)
  expect judge(OnDisk { ..unpacked, changed: FileTime.from_seconds(91) }) == :modified
  expect judge(OnDisk { ..unpacked, mount: overlay }) == :modified
}

test "a file that isn't ELF only passes for data if it can't have been rewritten" {
  expect doubt_of_data(untouched, start) is none
  expect doubt_of_data(OnDisk { ..untouched, changed: after }, start) == :lost_header
}

test "mounts are found by their ids" {
  mountinfo = "36 35 8:1 / /a rw shared:1 - btrfs /dev/sda1 rw\n37 35 0:40 / / rw - overlay x rw\n"
  expect parse_mounts(mountinfo)
    == Map.of_pairs([(36, Mount { device: 0x801, is_overlay: false }), (37, overlay)])
  expect parse_mounts("36 35 8:1") is none
}
