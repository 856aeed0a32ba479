test "outputs are grouped with just the inputs that have their whole file name" {
  rule = Rule {
    target: "a.marker",
    prerequisites: ["/src/a", "in/b", "/src/a", "in/a", "in/xc", "c/d"],
    recipe: [],
    outputs: ["a", "out/a", "out/b", "out/c"],
  }

  expect in_rule(rule) == [
    Namesakes { removable: ["a", "out/a"], needed: ["/src/a", "in/a"] },
    Namesakes { removable: ["out/b"], needed: ["in/b"] },
  ]
}
