test "a flag is a hidden file beside its own" {
  expect for_file("a") == ".a.unfinished&"
  expect for_file("../a/a") == "../a/.a.unfinished&"
}

test "long names that only differ at the end get different flags, which fit" {
  [a, b] = ["a", "b"].map(end => for_file("x".repeat(254) + end)) else panic("two")
  expect a != b and a.size < 255
}

test "a flag never takes the name of an input, an output or a folder" {
  flag = for_file(each("a", "/src/a"))
  expect paths.canonical(flag) fails :bad_end
  expect paths.canonical("{flag}/b") fails :inside_flag
  expect paths.canonical("{flag}.md") == "{flag}.md"
}

test "each output has a flag, and so does a marker" {
  rule = Rule { target: "a", prerequisites: ["s"], recipe: [] }
  expect for_rule(rule).is_empty()
  expect for_rule(Rule { ..rule, outputs: ["a"] }) == [".a.unfinished&"]
  expect for_rule(Rule { ..rule, outputs: ["b", "c/d"] })
    == [".b.unfinished&", "c/.d.unfinished&", ".a.unfinished&"]
}
