// Why a walk of a tree leaves no key out.

part of proved

spec fn reaches(walk: [FolderListing], key: Text) -> Bool {
  any step in walk { covers(step.folder, step.subfolders, key) }
}

proof fn walk_reaches_every_key(tree: Map<Text, Int>, walk: [FolderListing]) {
  claim every key: Text {
    if is_walk_of(tree, walk) { reaches(walk, key) }
  } by {
    reaches_from(tree, walk, "", key)
  }
}

// A folder either covers a key or hands it on to a longer one, which can't be longer than the key.
proof fn reaches_from(tree: Map<Text, Int>, walk: [FolderListing], folder: Str, key: Text) {
  require is_walk_of(tree, walk), visits(walk, folder), key.starts_with(folder)
  decreases key.size - folder.size

  claim reaches(walk, key)

  if walk.first_where(listed => listed.folder == folder) is some(step)
      and step.subfolders.first_where(named => key.starts_with(named)) is some(subfolder) {
    reaches_from(tree, walk, subfolder, key)
  }
}
