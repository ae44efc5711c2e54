// What one folder's listing may hold, and which keys it speaks for.

import ./key_range { KeyRange, overlap, with_prefix }
import ./range_map { RangeMap }

// Whether a folder, its files and its subfolders are all written as they should be.
pub fn is_one_folder<V>(folder: Str, files: Map<Text, V>, subfolders: [Text]) -> Bool {
  (folder.is_empty() or folder.ends_with("/"))
    and files.all((key, _) => is_file_of(folder, key))
    and subfolders.all(subfolder => is_subfolder_of(folder, subfolder))
}

// Returns the parts of a range that are in a folder, and in none of these subfolders.
pub fn covered_parts(
  range: KeyRange<Text>,
  folder: Str,
  subfolders: [Text],
) -> List<KeyRange<Text>> {
  var is_in_subfolder = RangeMap<Text, Bool>.new(false)
  for subfolder in subfolders { is_in_subfolder.set(with_prefix(subfolder), true) }
  is_in_subfolder.parts_at_most(overlap(range, with_prefix(folder)), false)
}

// The name may be empty, as it is when an object store keeps a marker for the folder itself.
fn is_file_of(folder: Str, key: Str) -> Bool {
  key.strip_prefix(folder) is some(name) and not name.has('/')
}

fn is_subfolder_of(folder: Str, subfolder: Str) -> Bool {
  subfolder.strip_suffix("/") is some(key) and is_file_of(folder, key)
}
