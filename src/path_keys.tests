table Name     | text: Str {
  plain        | "caf\u{e9}"
  capitals     | "CAFE\u{301}"
  spaced       | " a "
  accent_first | "\u{301}a"
  dot          | "."
  empty        | ""
}

fn path_of(names: [Name]) -> Text { names.map(name => name.text).join("/") }

test "a file has one key, wherever its folder and its path are split" (
  above: List<Name>,
  below: List<Name>,
) {
  (folder, path) = ("/{path_of(above)}", path_of(below))
  expect key_from_root(folder) == key_of(folder)
  expect key_below(key_of(folder), key_from_root(path)) == key_from_root("{folder}/{path}")
}

test "in a manifest's path, .. leads to the folder above, and stops at the root" {
  expect key_from_root("/raid/d2/../Day1/C1.mov") == "/raid/day1/c1.mov/"
  expect key_from_root("/raid/../../s1") == "/s1/"
}
