fn compile(stem: Str, flag: Str = "-c") -> Rule {
  Rule {
    target: "out/{stem}.o",
    prerequisites: ["{stem}.c", "x.h"],
    recipe: [["cc", flag, "{stem}.c"]],
  }
}

const pattern = Pattern {
  target: :around("out/", ".o"),
  prerequisites: [:around("", ".c"), :fixed("x.h")],
  recipe: [[:fixed("cc"), :fixed("-c"), :around("", ".c")]],
}

fn proposal(members: [(Size, Str)]) -> Proposal {
  Proposal { pattern, members: members.map(((index, stem)) => Member { index, stem }) }
}

expect pattern.expand("net/a") == compile("net/a")

test "a pattern replaces the rules that it gives back" {
  expect factor([compile("a"), compile("b"), compile("c")], [proposal([(0, "a"), (2, "c")])])
    == Factored { rules: [compile("b")], patterns: [PatternRule { pattern, stems: ["a", "c"] }] }
}

test "a wrong guess changes nothing" {
  rules = [compile("a"), compile("b", "-S")]
  expect factor(rules, [proposal([(0, "b"), (1, "b")])]) == Factored { rules, patterns: [] }
}

test "a rule that's proposed twice is replaced once" {
  twice = proposal([(0, "a"), (0, "a")])
  expect factor([compile("a")], [twice, twice]).patterns == [PatternRule { pattern, stems: ["a"] }]
}

test "expanding gives a rule for each stem, in order" {
  both = [PatternRule { pattern, stems: ["b", "a"] }, PatternRule { pattern, stems: ["c"] }]
  expect expand(both) == [compile("b"), compile("a"), compile("c")]
}
