// Decides which files look like versions of one library, from how their exports overlap.
import graph
import ./collisions { SharedName, files_of }
import ./snapshot { LoadedFile }

// Fewer names than this may just be the entry points that all of a program's plug-ins have.
const few_names = 5

// This many are a whole library, even if it has been linked into a far larger file.
const many_names = 50

// Returns a label for each file. Rivals, and rivals of rivals, have the same label.
pub fn label(files: [LoadedFile], names: [SharedName]) -> List<Size> {
  var families = graph.UnionFind()

  // Thousands of names may have the same owners, so each set of owners is only paired up once.
  var owner_sets = Set<List<Size>>(), strong_owner_sets = Map<List<Size>, Int>()
  for name in names {
    owner_sets.add(files_of(name.definitions()))
    strong_owner_sets.increment(files_of(name.definitions().filter(each => not each.is_weak)))
  }

  stems = files.map(file => stem(file))
  for owners in owner_sets {
    var first_with_stem = Map<Text, Size>()
    for file in owners {
      _ = families.union(first_with_stem.get_or_insert(stems[file], file), file)
    }
  }

  // Weak names don't count, since unrelated C++ libraries share many through their headers.
  sizes = files.map(file => strong_name_count(file))
  for (a, b), shared in count_by_pair(strong_owner_sets) {
    if overlap_like_rivals(shared, sizes[a], sizes[b]) { _ = families.union(a, b) }
  }

  families.labels(files.size)
}

fn count_by_pair(owner_sets: Map<List<Size>, Int>) -> Map<(Size, Size), Int> {
  var counts = Map<(Size, Size), Int>()
  for owners, count in owner_sets {
    for index, b in owners {
      for a in owners[..index] { counts.get_or_insert((a, b), 0) += count }
    }
  }

  counts
}

fn strong_name_count(file: LoadedFile) -> Size {
  Set.of(file.exports().filter(export => not export.is_weak).map(export => export.name)).size
}

fn overlap_like_rivals(shared: Int, a_size: Size, b_size: Size) -> Bool {
  shared >= few_names
    and shared >= min(a_size, b_size).ceil_div(2)
    and (shared >= max(a_size, b_size).ceil_div(10) or shared >= many_names)
}

const version_chars = ascii_set("0123456789.")

pub fn stem(file: LoadedFile) -> Text { without_version(file.soname_or_name()) }

// libfoo.so.2, libfoo-2.so and libfoo-1.4.so all give libfoo. A plug-in's number, as in UTF-16.so,
// is only taken for a version if it has a dot.
pub fn without_version(name: Str) -> Text {
  base = before_extension(name)
  (before, some(suffix)) = base.cut_last('-') else return base
  is_number = suffix.bytes.all(byte => version_chars.has(byte))
  if is_number and (base.starts_with("lib") or suffix.has('.')) { before } else { base }
}

// A ".so" that begins a longer word, as in org.sound.so, isn't the extension.
fn before_extension(name: Str) -> Text {
  parts = name.split_text(".so").list()
  last = parts[1..].find_where(part => part.get(0)?.is_letter() != true) else return name
  parts[..last + 1].join(".so")
}
