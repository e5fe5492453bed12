// Lists the places where the dynamic loader would look for a library, in its order (see ld.so(8)).
must only panic explicitly

import system
import ./snapshot { LoadedFile }

pub data Environment {
  library_path: Text? = none,
  program_path: Text? = none,  // as it was given to the loader, if that was run as a command
  preloads: List<Text> = [],
  binds_now: Bool = false,               // LD_BIND_NOW has every name bound as its file is loaded.
  cache: Map<Text, List<Text>> = Map(),  // the system's libraries, by name
}

const preload_separators = ascii_set(": \t\n")

// Takes the contents of /proc/PID/environ, /etc/ld.so.preload and /etc/ld.so.cache.
pub fn Environment.parse(environ: [u8], preload_file: [u8], cache: [u8]) -> Environment {
  lists = [variable(environ, "LD_PRELOAD") else ""]
    + preload_file.split('\n').map(line => system.decode_file_name(line.cut('#').0))
  Environment {
    library_path: variable(environ, "LD_LIBRARY_PATH"),
    preloads: lists.join(" ")
      .split_in(preload_separators)
      .filter(name => name != "")
      .map(name => "{name}"),
    binds_now: variable(environ, "LD_BIND_NOW") is some(value) and value != "",
    // The loader also does without a cache that it can't read.
    cache: parse_cache(cache) else Map(),
  }
}

fn variable(environ: [u8], name: Str) -> Text? {
  values = environ.split(0).filter_map(entry => entry.strip_prefix("{name}="))
  system.decode_file_name(try values.last())
}

const cache_header_size = 48
const cache_entry_size = 24

fn parse_cache(file: [u8]) -> Map<Text, List<Text>>? {
  // Before glibc 2.32, the same entries come first in an older format.
  cache = file[try file.find_bytes("glibc-ld.so.cache1.1")..]
  var paths = Map<Text, List<Text>>()
  for index in 0..Int(try cache.le32(20)) {
    entry = cache_header_size + index * cache_entry_size
    paths.get_or_insert(try cache_string(cache, entry + 4), [])
      .push(try cache_string(cache, entry + 8))
  }

  paths
}

fn cache_string(cache: [u8], offset_at: Int) -> Text? {
  rest = try cache.slice(try cache.le32(offset_at), cache.size)
  system.decode_file_name(rest[..try rest.find(0)])
}

// A loaded file, with the path that it was opened by. If that's a link, $ORIGIN is the link's
// folder.
pub data Opened { file: read LoadedFile, path: Str }

// `loaders` has the file that asks for the name, then the file that it was loaded for, and so on.
pub fn Environment.paths_for(self, name: Str, loaders: [Opened]) -> List<Text> {
  require not loaders.is_empty()

  asker = loaders[0]
  if name.has('/') { return [expand_origin(name, asker)] }

  var folders = List<Text>()
  if runpath(asker) is none {
    for loader in loaders {
      if runpath(loader) is none { folders += split_path(loader.file.library()?.rpath, loader) }
    }
  }

  folders += @library_folders(loaders[loaders.size - 1])
  folders += split_path(runpath(asker), asker)

  // Only the loader knows what $LIB and $PLATFORM are, so we can't tell if it looked any further.
  paths = folders.map(folder => "{folder}/{name}")
  if folders.find_where(folder => folder.has('$')) is some(unknown) { return paths[..unknown] }

  paths + @system_paths(name)
}

pub fn Environment.system_paths(self, name: Str) -> List<Text> {
  defaults = ["/lib64", "/usr/lib64", "/lib", "/usr/lib"].map(folder => "{folder}/{name}")
  (@cache.get(name) else []) + defaults
}

// Returns the folders that a search may have tried before the system's, whichever file it was for.
pub fn Environment.all_folders(self, files: [Opened], program: Size?) -> Set<Text> {
  var folders = Set<Text>()
  for index, owner in files {
    if program == index { folders.extend(@library_folders(owner)) }
    folders.extend(split_path(runpath(owner) else owner.file.library()?.rpath, owner))
  }

  folders
}

// Unlike a file's own search path, this one may have semicolons between its folders.
fn Environment.library_folders(self, program: Opened) -> List<Text> {
  split_path(@library_path.map(list => list.replace(";", ":")), program)
}

fn runpath(owner: Opened) -> Text? { owner.file.library()?.runpath }

fn split_path(list: Text?, owner: Opened) -> List<Text> {
  folders = list else return []
  if folders == "" { return [] }
  folders.split(':').map(folder => expand_origin(if folder == "" { "." } else { folder }, owner))
}

fn expand_origin(path: Str, owner: Opened) -> Text {
  (folder, _) = owner.path.cut_last('/')
  path.replace(`${ORIGIN}`, "$ORIGIN").replace("$ORIGIN", folder)
}
