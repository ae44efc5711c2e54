// Why the texts that start with a prefix lie side by side, and where they end. Texts are compared
// by their bytes, and `with_prefix` counts in characters.

part of key_range

// Whether the texts that start with a prefix end where those that start with a part of it do.
spec fn ends_like(prefix: [u8], part: [u8]) -> Bool {
  prefix.starts_with(part) and every key: Text {
    key.bytes.starts_with(prefix) == (not key.bytes.less(prefix) and key.bytes.starts_with(part))
  }
}

// Taking off the last character either finds the end, or leaves a shorter part with the same one.
proof fn steps_back(prefix: [u8], stem: Str, last: Char) {
  spec part = stem.bytes + utf8_of(Int(last))

  require ends_like(prefix, part)

  claim if next_char(last) is some(next) {
    every key: Text {
      key.bytes.starts_with(prefix)
        == (not key.bytes.less(prefix) and key.bytes.less(stem.bytes + utf8_of(Int(next))))
    }
  } else {
    ends_like(prefix, stem)
  }

  prefix_comes_first(part, prefix)
  if next_char(last) is some(next) {
    prove every key: Text {
      key.bytes.starts_with(part)
        == (not key.bytes.less(part) and key.bytes.less(stem.bytes + utf8_of(Int(next))))
    } by {
      ends_at_next_char(stem, Int(last), Int(next), key)
    }
  } else {
    prove every key: Text {
      key.bytes.starts_with(part) == (not key.bytes.less(part) and key.starts_with(stem))
    } by {
      ends_with_stem(stem, key)
    }
  }
}

spec fn is_char(code: Int) -> Bool { 0 <= code <= 0x10ffff and not 0xd800 <= code <= 0xdfff }

// The texts that start with `stem` and then `last` end where the next character's begin.
proof fn ends_at_next_char(stem: [u8], last: Int, next: Int, key: [u8]) {
  require is_utf8(stem), is_utf8(key), is_char(last), is_char(next), last < next
  require every code in last + 1..next { not is_char(code) }

  spec low = stem + utf8_of(last)
  spec high = stem + utf8_of(next)
  claim key.starts_with(low) == (not key.less(low) and key.less(high))

  between_shares_stem(stem, utf8_of(last), utf8_of(next), key)
  if key.starts_with(stem) {
    compares_by_char(stem, last, key)
    compares_by_char(stem, next, key)
  }
}

// There is no character after the greatest, so its texts end where the stem's own do.
proof fn ends_with_stem(stem: [u8], key: [u8]) {
  require is_utf8(stem), is_utf8(key)

  spec low = stem + utf8_of(0x10ffff)
  claim key.starts_with(low) == (not key.less(low) and key.starts_with(stem))

  if key.starts_with(stem) { compares_by_char(stem, 0x10ffff, key) }
}

// Returns the character that follows a stem in a key, or -1 if the key ends there.
spec fn char_after(stem: [u8], key: [u8]) -> Int {
  if key.size > stem.size and utf8_whole(key[stem.size..], 0) {
    utf8_point(key[stem.size..], 0)
  } else {
    -1
  }
}

proof fn compares_by_char(stem: [u8], code: Int, key: [u8]) {
  require is_utf8(stem), is_utf8(key), is_char(code), key.starts_with(stem)

  spec found = char_after(stem, key)
  claim found == -1 or is_char(found)
  claim key.less(stem + utf8_of(code)) == (found < code)
  claim key.starts_with(stem + utf8_of(code)) == (found == code)

  spec rest = key[stem.size..]
  less_past(key, stem + utf8_of(code), stem.size)
  if rest.size > 0 {
    utf8_match(key, stem, 0)
    starts_with_a_char(rest)
    spec tail = rest[utf8_of(found).size..]

    // UTF-8 sorts characters by their codes, whatever follows them.
    if found < code {
      encoding_keeps_order(found, tail, code, [])
    } else if found > code {
      encoding_keeps_order(code, [], found, tail)
    }
  }
}

proof fn starts_with_a_char(text: [u8]) {
  require is_utf8(text), text.size > 0

  claim utf8_whole(text, 0) and is_char(utf8_point(text, 0))
  claim text.starts_with(utf8_of(utf8_point(text, 0)))
}

proof fn encoding_keeps_order(a: Int, after_a: [u8], b: Int, after_b: [u8]) {
  require is_char(a), is_char(b), a < b

  claim (utf8_of(a) + after_a).less(utf8_of(b) + after_b)
  claim not (utf8_of(b) + after_b).starts_with(utf8_of(a))
}

proof fn prefix_comes_first(prefix: [u8], key: [u8]) {
  claim if key.starts_with(prefix) { not key.less(prefix) }
}

proof fn between_shares_stem(stem: [u8], low: [u8], high: [u8], key: [u8]) {
  claim if not key.less(stem + low) and key.less(stem + high) { key.starts_with(stem) }
}
