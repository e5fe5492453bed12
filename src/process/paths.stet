// Follows a path as the process would follow it.
part of process

// The process that's examined. `thread` is the one whose folder in /proc we read.
type Target { thread: Int }

fn file_id(path: Path) -> FileId? {
  stat = try io.stat(path)
  FileId { device: stat.device, inode: stat.inode }
}

// Where a path of the process's leads, even if it's in a container.
fn Target.own_path(self, path: Str) -> Path {
  base = if path.starts_with("/") { "root" } else { "cwd/" }
  system.any_path("/proc/{@thread}/{base}{path}")
}

// Like the loader, this passes over a path that can't be followed.
fn Target.file_at(self, path: Str, files: [LoadedFile]) -> Size? {
  id = try (file_id(@own_path(path)) catch _ { none })
  files.find_where(file => file.id == id)
}

// A folder that we may not list can still be searched, so that gives none.
fn Target.list_folder(self, path: Str) -> List<Text>? {
  io.list_names(@own_path(path)) catch e {
    return if e.reason is :missing | :not_folder { some([]) } else { none }
  }
}

// A process may open a library through its own folder in /proc, and those paths would lead to ours.
fn Target.without_self(self, path: Str) -> Text {
  if path.strip_prefix("/proc/self/") is some(rest) { return "/proc/{@thread}/{rest}" }
  if path.strip_prefix("/dev/fd/") is some(rest) { "/proc/{@thread}/fd/{rest}" } else { path }
}
