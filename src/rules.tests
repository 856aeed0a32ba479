import ./problems { StepId }

fn job(take inputs: List<Text>, take outputs: List<Text>) -> Job {
  Job { id: StepId { index: 0, name: "gen" }, inputs, outputs, words: ["gen"] }
}

test "a job with one output needs no marker" {
  one = job(["a.c", "a.h"], ["a.o"])
  expect choose_targets([one], []) == ["a.o"] and markers([one], ["a.o"]).is_empty()
  expect for_jobs([one], ["a.o"])
    == [Rule { target: "a.o", prerequisites: ["a.c", "a.h"], recipe: [["gen"]], outputs: ["a.o"] }]
}

test "a job with several outputs runs in its marker's rule" {
  two = job(["a.y"], ["a.c", "-a h"])
  targets = choose_targets([two], [])
  expect targets == ["a.c.marker"]
  expect markers([two], targets) == [Marker { file: "a.c.marker", outputs: two.outputs }]
  all = for_jobs([two], targets)
  rule = all[0]
  expect rule.prerequisites == ["a.y"] and rule.outputs == two.outputs
  expect rule.recipe.map(line => line.join(" "))
    == ["@rm -f a.c.marker", "gen", "@touch a.c.marker"]

  waiting = all[1..]
  expect waiting.map(each => each.target) == two.outputs
  expect waiting.all(each => each.prerequisites == ["a.c.marker"] and each.outputs.is_empty())
  expect waiting[1].recipe[0].join(" ") == "@touch -ch './-a h'"
}

test "a marker never takes the name of an input, an output, a folder or a target" {
  jobs = [job(["a.marker"], ["a", "b"]), job(["a.marker__/x"], ["a.marker_"])]
  expect choose_targets(jobs, ["a.marker___"]) == ["a.marker____", "a.marker_"]
}
