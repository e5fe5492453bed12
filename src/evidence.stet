// Decides whether a file that we've opened is still the one that the process loaded.
must only panic explicitly

import system { FileTime }
import ./memory_map { FileId, MappedFile }

pub data Mount { device: Int, is_overlay: Bool }

// What the system says of the open file.
pub data OnDisk {
  id: FileId,
  mount: Mount?,
  size: Int,
  created: FileTime?,
  modified: FileTime,
  changed: FileTime,   // Unlike `modified` it can't be set back, but chmod and ln move it too.
  accessed: FileTime,  // The first read after a change moves it, unless the mount has noatime.
}

// `io.File.fail_if_changed` wouldn't do, since it misses a write that puts the date back.
pub fn OnDisk.is_same_version(self, later: OnDisk) -> Bool {
  (@size, @modified, @changed) == (later.size, later.modified, later.changed)
}

// When the process started, or the one that it was forked from. The kernel only gives that, and a
// file's times, to a clock tick. If that process is gone, the start isn't known, and could be any
// time from the machine's start to the fork.
pub data Start { earliest: FileTime, latest: FileTime, is_known: Bool = true }
  where earliest <= latest

const changed_message = "it has changed on disk since the process started"

pub table Doubt | message: Str {
  replaced      | "another file has taken its place on disk"
  overwritten   | "it has been overwritten since it was loaded"
  modified      | changed_message
  lost_header   | changed_message
}

// Returns none if the file's symbols may be used as evidence.
pub fn doubt(mapped: MappedFile, disk: OnDisk, start: Start) -> Doubt? {
  // Another inode is never trusted.
  claim if disk.id.inode != mapped.id.inode { result == :replaced }

  // Nor is the same number on another device, unless the file's mount explains the difference.
  claim if result is none and disk.id.device != mapped.id.device {
    disk.mount is some(mount) and (mount.device == mapped.id.device or mount.is_overlay)
  }

  // Nor is one that has changed in any way since the process started, whatever date it bears,
  // unless it was also created since then, isn't on an overlay, and has been read since its last
  // change.
  claim if result is none and disk.changed > start.latest {
    disk.created is some(created)
      and created > start.latest
      and disk.accessed >= disk.changed
      and disk.mount?.is_overlay != true
  }

  // Nor is one that may have been truncated under the process.
  claim if result is none and disk.changed >= start.earliest { mapped.signs.has_written_pages }

  // The mapped file is always trusted if nobody has touched it.
  claim if disk.id == mapped.id and disk.changed < start.earliest { result is none }

  // So is one that was unpacked and then loaded.
  claim if disk.id == mapped.id
      and mapped.signs.has_written_pages
      and disk.mount?.is_overlay != true {
    if disk.created is some(created) and start.latest < created and disk.changed <= disk.accessed {
      result is none
    }
  }

  if not is_same_inode(mapped.id, disk) { return :replaced }

  // `cp` keeps the inode but truncates it, and the kernel then discards even the pages that the
  // loader relocated.
  if disk.changed >= start.earliest and not mapped.signs.has_written_pages { return :overwritten }
  if may_differ_from_loaded(disk, start) { :modified } else { none }
}

// The map and `stat` can give different devices for one file. On btrfs the map has the mount's and
// `stat` the subvolume's. On an overlay before Linux 6.8, the map has that of a layer underneath.
fn is_same_inode(mapped: FileId, disk: OnDisk) -> Bool {
  disk.id.inode == mapped.inode
    and (disk.id.device == mapped.device
      or disk.mount?.device == mapped.device
      or disk.is_overlay())
}

// Nothing records when a file was mapped, so the start of the process stands in for that.
fn may_differ_from_loaded(disk: OnDisk, start: Start) -> Bool {
  if disk.changed <= start.latest { return false }

  // An overlay writes to a new copy with the same inode number, and the process keeps the original.
  if disk.is_overlay() { return true }

  // A library that's unpacked while the process runs has to be written before it can be loaded.
  // Loading counts as a read, so a change that came after the last read also came after the
  // loading.
  is_new = disk.created is some(created) and created > start.latest
  not is_new or disk.accessed < disk.changed
}

// Whether a file that's trusted could still have been rewritten since it was loaded. Any later read
// hides the rewrite of a new file, and a change at the time of the start may be on either side of
// it.
pub fn is_unsure(disk: OnDisk, start: Start) -> Bool {
  claim if disk.changed > start.latest { result }
  claim if disk.changed >= start.earliest and not start.is_known { result }
  claim if disk.changed < start.earliest { not result }

  if disk.changed < start.earliest { return false }
  disk.changed > start.latest or not start.is_known or disk.accessed < disk.changed
}

// Takes a file that `doubt` trusts, but that isn't ELF. Returns none if it's surely just data. One
// that may have been rewritten could be a library whose header has been written over.
pub fn doubt_of_data(disk: OnDisk, start: Start) -> Doubt? {
  if is_unsure(disk, start) { :lost_header } else { none }
}

fn OnDisk.is_overlay(self) -> Bool { @mount is some(mount) and mount.is_overlay }

// Reads /proc/PID/mountinfo, whose lines are like `36 35 98:0 / /mnt rw shared:1 - ext4 /dev/a rw`,
// and returns the mounts by their ids.
pub fn parse_mounts(mountinfo: [u8]) -> Map<Int, Mount>? {
  var mounts = Map<Int, Mount>()
  for line in mountinfo.split('\n') {
    if line.is_empty() { continue }
    (fields, file_system) = line.cut_bytes(" - ")
    [id, _, device, ..] = fields.split(' ').list() else return none
    mounts[try id.to_int()] = Mount {
      device: try memory_map.parse_device(device, 10),
      is_overlay: (try file_system).starts_with("overlay "),
    }
  }

  mounts
}
