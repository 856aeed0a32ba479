test "outputs are grouped with just the inputs that have their whole file name" {
  rule = Rule {
    target: "a.marker",
    prerequisites: ["/src/a", "in/b", "/src/a", "in/a", "in/xc", "c/d"],
    recipe: [],
    outputs: ["a", "out/a", "out/b", "out/c"],
  }

  expect in_rule(rule) == [
    Namesakes { outputs: ["a", "out/a"], inputs: ["/src/a", "in/a"] },
    Namesakes { outputs: ["out/b"], inputs: ["in/b"] },
  ]
}
