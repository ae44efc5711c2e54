fn accepts(folder: Str, files: [Text], subfolders: [Text]) -> Bool {
  is_one_folder(folder, Map.of(files, key => (key, 1)), subfolders)
}

test "a folder is the top, or ends with a slash" {
  for folder in ["", "/", "d/", "d//", "/d/é/"] { expect accepts(folder, [], []) }
  for folder in ["d", "/d", "d/s", "d/ "] { expect not accepts(folder, [], []) }
}

test "a file is the folder and then any text without a slash, and a subfolder has one more slash" {
  folder: Text = each("", "/", "d/", "é/s/")
  for name in ["", "a", ".", "..", " ", "é", "\u{10ffff}"] {
    key = folder + name
    expect accepts(folder, [key], [key + "/", key + "/"])
    expect not accepts(folder, [key, key + "/"], []) and not accepts(folder, [key + "/x"], [])
    expect not accepts(folder, [], [key + "/", key]) and not accepts(folder, [], [key + "//"])
  }
}

test "a file or a subfolder has to start with the folder" {
  key: Text = each("", "d", "da", "D/a", "e/a", "/d/a")
  expect not accepts("d/", [key], []) and not accepts("d/", [], [key + "/"])
}

// "." and "0" are just before and after "/", so "d/s./" comes before "d/s/".
test "the covered parts leave out just the named subfolders, in whatever order they're given" {
  parts =
    covered_parts(KeyRange { high: :included("d/x") }, "d/", ["d/z/", "d/s/", "d/s./", "d/s/"])
  for key in ["d/", "d//", "d/s", "d/s.", "d/s.0", "d/s0", "d/s0/a", "d/t/u/v", "d/x"] {
    expect parts.count(part => part.has(key)) == 1
  }

  for key in ["", "d", "d.", "d0", "d/s/", "d/s/a", "d/s/t/u", "d/s./a", "d/y", "d/z/a", "d/z0"] {
    expect not parts.any(part => part.has(key))
  }
}
