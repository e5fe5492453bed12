const before = FileTime.from_seconds(10)
const around = FileTime.from_seconds(50)
const after = FileTime.from_seconds(90)
const start = Start { earliest: FileTime.from_seconds(49), latest: FileTime.from_seconds(51) }

const id = FileId { device: 0x801, inode: 7 }
const mapped = MappedFile { id, name: "/libz.so", other_names: [], has_written_pages: true }

const untouched = OnDisk {
  id,
  mount: none,
  size: 1,
  created: before,
  modified: before,
  changed: before,
}

const overlay = Mount { device: 40, is_overlay: true }

fn judge(disk: OnDisk) -> Doubt? { doubt(mapped, disk, start) }

test "an inode number only counts on its own file system" {
  expect judge(OnDisk { ..untouched, id: FileId { ..id, inode: 8 } }) == :replaced

  other = OnDisk { ..untouched, id: FileId { ..id, device: 40 } }
  expect judge(other) == :replaced
  expect judge(OnDisk { ..other, mount: Mount { device: 40, is_overlay: false } }) == :replaced
  expect judge(OnDisk { ..other, mount: Mount { device: 0x801, is_overlay: false } }) is none
  expect judge(OnDisk { ..other, mount: overlay }) is none
}

test "a write in place is noticed, but a new link or a date in the future isn't one" {
  written = OnDisk {
    ..untouched,
    created: each(some(before), none),
    modified: after,
    changed: after,
  }

  expect judge(written) == :modified
  expect judge(OnDisk { ..untouched, changed: after }) is none
  expect judge(OnDisk { ..untouched, modified: after }) is none
}

test "a copy over the file is noticed, even if it keeps the old date" {
  disk = OnDisk { ..untouched, changed: each(around, after) }
  expect doubt(MappedFile { ..mapped, has_written_pages: false }, disk, start) == :overwritten
}

test "a file that's newer than the process is trusted, except on an overlay" {
  unpacked = OnDisk { ..untouched, created: after, modified: after, changed: after }
  expect judge(unpacked) is none
  expect judge(OnDisk { ..unpacked, mount: overlay }) == :modified
}

test "mounts are found by their ids" {
  mountinfo = "36 35 8:1 / /a rw shared:1 - btrfs /dev/sda1 rw\n37 35 0:40 / / rw - overlay x rw\n"
  expect parse_mounts(mountinfo)
    == Map.of_pairs([(36, Mount { device: 0x801, is_overlay: false }), (37, overlay)])
  expect parse_mounts("36 35 8:1") is none
}
