import reconcile { OutsideRange, with_prefix }
import ./helpers { wanting_each }

// Every text of up to three of these characters. "." and "0" are just before and after "/".
fn short_paths() -> List<Text> {
  var paths: List<Text> = [""]
  for _ in 0..3 {
    paths = [""] + paths.flat_map(path => [".", "/", "0", "A", "a", " "].map(first => first + path))
  }

  paths.sorted()
}

test "a listing of a folder says nothing about its namesakes" {
  var map = wanting_each(["a", "a.txt", "a/", "a/x", "a/y/z", "a0", "ab/x"])
  map.report_listing(with_prefix("a/"), Map())
  expect map.keys(:missing) == ["a/", "a/x", "a/y/z"]
  expect map.keys(:unknown) == ["a", "a.txt", "a0", "ab/x"]
  expect map.report_listing(with_prefix("a/"), Map.of_pairs([("ab/x", 1)])) fails OutsideRange {}
}

test "a listing of a prefix judges just the keys that start with it, whenever they're wanted" {
  paths = short_paths()
  for prefix in paths {
    var early = wanting_each(paths), late = wanting_each([])
    early.report_listing(with_prefix(prefix), Map())
    late.report_listing(with_prefix(prefix), Map())
    for path in paths { late.want(path, 1) }

    inside = paths.filter(path => path.starts_with(prefix))
    expect early.keys(:missing) == inside
    expect late.keys(:missing) == inside
  }
}

test "forgetting a prefix withdraws just the keys that start with it" {
  paths = short_paths()
  var listed = wanting_each(paths)
  listed.report_listing(with_prefix(""), Map())
  for prefix in paths {
    var map = copy listed
    map.forget_range(with_prefix(prefix))
    expect map.keys(:unknown) == paths.filter(path => path.starts_with(prefix))
  }
}

test "a prefix's range has the texts that start with it" (prefix: Text, other: Text) {
  expect with_prefix(prefix).has(prefix + other)
  expect with_prefix(prefix).has(other) == other.starts_with(prefix)
}

test "a prefix may end where the encoding changes length, or the characters run out" {
  codes: List<u32> = [0, 1, 0x7f, 0x80, 0x7ff, 0x800, 0xd7ff, 0xe000, 0xffff, 0x10000, 0x10ffff]
  letters = codes.map(code => "{Char(code)}")
  pairs = letters.flat_map(first => letters.map(second => first + second))
  texts = letters + pairs + [""]
  for prefix in texts {
    range = with_prefix(prefix)
    for text in texts { expect range.has(text) == text.starts_with(prefix) }
  }
}
