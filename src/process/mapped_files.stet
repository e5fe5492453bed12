// Finds each mapped file on disk, and reads it if src/evidence.stet trusts it.
part of process

type Examiner { target: Target, start: Start, mounts: Map<Int, Mount> }

data Reading { id: FileId, contents: Contents, is_unsure: Bool = false }

// Returns none for a file that turns out not to be loaded, such as a font or a device.
fn Examiner.examine(self, mapped: MappedFile) -> LoadedFile? {
  // Its symbols come from a file that was judged to be this one.
  claim if result is some(file) and file.contents is :library(_) {
    any Examiner.judge_and_read(_, _, judged) returned found {
      judged == mapped and found.contents == file.contents and found.is_unsure == file.is_unsure
    }
  }

  Reading { id, contents, is_unsure } = @find_and_read(mapped) catch NotElf {} { return none }
  if not loading.counts_as_loaded(mapped.signs, contents) { return none }

  LoadedFile { id, path: mapped.name, other_paths: mapped.other_names, contents, is_unsure }
}

fn Examiner.find_and_read(self, mapped: MappedFile) -> Reading {
  var exclusion: Exclusion? = none
  for name in mapped.possible_paths() {
    // The map has a container's paths as the container sees them, but a chroot's as we do.
    for path in [@target.own_path(name), system.any_path(name)] {
      return @read_if_mapped(path, mapped) catch Exclusion(reason) {
        if reason is not :deleted { exclusion = exclusion else reason }
        continue
      }
    }
  }

  Reading { id: mapped.id, contents: :left_out(exclusion else :deleted) }
}

// Fails with an Exclusion if the path doesn't lead to the mapped inode, so another path still may.
fn Examiner.read_if_mapped(self, path: Path, mapped: MappedFile) -> Reading {
  {
    // Opening a device can have effects, so only a regular file is opened.
    file = file_details.open_regular_file(path) catch io.Error { reason: :not_file, .. } {
      if file_id(path) == mapped.id { fail NotElf {} }
      fail Exclusion.doubted(:replaced)
    }

    @judge_and_read(file, mapped)
  } catch io.Error(e) {
    fail match e.reason {
      :missing | :not_folder => Exclusion.deleted
      else => Exclusion.unreadable(e.reason)
    }
  }
}

// The file is judged and read through one handle, so it can't be swapped in between.
fn Examiner.judge_and_read(self, file: io.File, mapped: MappedFile) -> Reading {
  // Symbols are only read once the file has been found to be the one that's mapped.
  claim before elf.read_library(parsed) {
    last Examiner.describe(_, parsed) returned facts
      and evidence.doubt(mapped, facts, @start) is none
  }

  // They're only kept if the file's size and times were the same after the reading as before it.
  claim if succeeds and result.contents is :library(library) {
    elf.read_library(file) returned library
      and after elf.read_library(_) returned _ { Examiner.describe(_, file) returned _ }
      and every Examiner.describe(_, _) returned one {
        every Examiner.describe(_, _) returned other {
          one.size == other.size and one.modified == other.modified and one.changed == other.changed
        }
      }
  }

  // If the file has changed since the process started, they never come without a warning. Where
  // that start isn't known, this goes back to the earliest that it could have been.
  claim if succeeds and result.contents is :library(_) and not result.is_unsure {
    every Examiner.describe(_, _) returned facts {
      facts.changed <= @start.latest and (@start.is_known or facts.changed < @start.earliest)
    }
  }

  disk = @describe(file)
  if evidence.doubt(mapped, disk, @start) is some(doubt) {
    if doubt is :replaced { fail Exclusion.doubted(doubt) }
    return Reading { id: disk.id, contents: :left_out(:doubted(doubt)) }
  }

  parsed = read_contents(file)

  // This comes first, since a library that's being overwritten can look like anything.
  if not disk.is_same_version(@describe(file)) {
    return Reading { id: disk.id, contents: :left_out(:changed_meanwhile) }
  }

  contents = parsed else {
    doubt = evidence.doubt_of_data(disk, @start) else fail NotElf {}
    Contents.left_out(:doubted(doubt))
  }

  Reading {
    id: disk.id,
    is_unsure: contents is :library(_) and evidence.is_unsure(disk, @start),
    contents,
  }
}

// Returns none for a file that's no program or library.
fn read_contents(file: io.File) -> Contents? {
  library = elf.read_library(file) catch e {
    match e {
      NotElf(_) => return none
      Damage(damage) => return :left_out(:damaged(damage))
      io.Error(failure) => fail failure
    }
  }

  :library(library)
}

fn Examiner.describe(self, file: io.File) -> OnDisk {
  metadata = file_details.metadata_of(file)
  var disk = OnDisk {
    id: FileId { device: metadata.device, inode: metadata.inode },
    mount: none,
    size: metadata.size,
    created: none,
    modified: metadata.modified,
    changed: metadata.changed,
    accessed: metadata.accessed,
  }

  match FileInfo.id_of(file.handle) {
    :ok(identity) => {
      disk.mount = @mounts.get(identity.mount)
      disk.created = identity.created.map(nanos => FileTime.from_nanos(nanos))
    }
    :unsupported => {}
    :failed(reason) => fail file.error(reason)
  }

  disk
}
