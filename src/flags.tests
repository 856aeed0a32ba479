test "a flag is a hidden file beside its target" {
  expect for_target("a", ".unfinished") == ".a.unfinished"
  expect for_target("../a/a", ".unfinished_") == "../a/.a.unfinished_"
}

test "long names that only differ at the end get different flags, which fit" {
  [a, b] = ["a", "b"].map(end => for_target("x".repeat(254) + end, ".unfinished")) else panic("two")
  expect a != b and a.size < 255
}

test "a flag never takes the name of an input, an output or a folder" {
  rule = Rule { target: ".a.unfinished/b", prerequisites: ["/src/.a.unfinished_"], recipe: [] }
  expect choose_suffix([]) == ".unfinished"
  expect choose_suffix([rule]) == ".unfinished__"
}
