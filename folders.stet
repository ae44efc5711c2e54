// What one folder's listing may hold, and which keys it speaks for.

import ./key_range { KeyRange, is_in_any, overlap, with_prefix }
import ./range_map { RangeMap }

// Whether a folder, its files and its subfolders are all written as they should be.
pub fn is_one_folder<V>(folder: Str, files: Map<Text, V>, subfolders: [Text]) -> Bool {
  claim result == is_well_formed(folder, files, subfolders)
  claim if result {
    every key, _ in files { covers(folder, subfolders, key) }
  }

  (folder.is_empty() or folder.ends_with("/"))
    and files.all((key, _) => is_file_of(folder, key))
    and subfolders.all(subfolder => is_subfolder_of(folder, subfolder))
}

// Returns the parts of a range that are in a folder, and in none of these subfolders.
pub fn covered_parts(
  range: KeyRange<Text>,
  folder: Str,
  subfolders: [Text],
) -> List<KeyRange<Text>> {
  claim every key: Text {
    is_in_any(result, key) == (range.has(key) and covers(folder, subfolders, key))
  }

  var is_in_subfolder = RangeMap<Text, Bool>.new(false)
  for at, subfolder in subfolders {
    invariant every key: Text {
      is_in_subfolder.value_of(key) == any earlier in subfolders[..at] { key.starts_with(earlier) }
    }

    is_in_subfolder.set(with_prefix(subfolder), true)
  }

  is_in_subfolder.parts_at_most(overlap(range, with_prefix(folder)), false)
}

// The name may be empty, as it is when an object store keeps a marker for the folder itself.
fn is_file_of(folder: Str, key: Str) -> Bool {
  claim result == is_file_key(folder, key)

  key.strip_prefix(folder) is some(name) and not name.has('/')
}

fn is_subfolder_of(folder: Str, subfolder: Str) -> Bool {
  claim result == is_subfolder_name(folder, subfolder)

  subfolder.strip_suffix("/") is some(key) and is_file_of(folder, key)
}

// The claims above are written in these terms.

pub spec fn covers(folder: [u8], subfolders: [Text], key: [u8]) -> Bool {
  key.starts_with(folder) and every subfolder in subfolders { not key.starts_with(subfolder) }
}

pub spec fn is_well_formed<V>(folder: [u8], files: Map<Text, V>, subfolders: [Text]) -> Bool {
  (folder.size == 0 or folder[folder.size - 1] == '/')
    and (every key, _ in files { is_file_key(folder, key) })
    and every subfolder in subfolders { is_subfolder_name(folder, subfolder) }
}

pub spec fn is_file_key(folder: [u8], key: [u8]) -> Bool {
  key.starts_with(folder) and every at in folder.size..key.size { key[at] != '/' }
}

spec fn is_subfolder_name(folder: [u8], name: [u8]) -> Bool {
  name.size > 0 and name[name.size - 1] == '/' and is_file_key(folder, name[..name.size - 1])
}
