// Builds random projects with a parallel make. After each change, the commands that ran have to be
// exactly those that it reaches, each run once and with the arguments that its step gave.

import makerules { Argument, Step }
import random
import tasks
import ./support/project { Project, list_files, script, with_project }

// It logs its arguments. Each is an input (i), an output (o) or a word, and the outputs get a
// checksum of the inputs, which have to be there already.
const tool = `echo "$*" >> log; sum=; for a; do case $a in i:*) sum=$sum$(cksum < "${a#i:}");; esac; done; for a; do case $a in o:*) echo "$sum" > "${a#o:}";; esac; done`

const stems: List<Text> = ["a", "b", "c", "i", "sh", "log1", "net/a", "net/b", "x y", "it's"]

data Task { inputs: List<Text>, outputs: List<Text>, flag: Text }

fn main() {
  factored = tasks.map(List.filled_by(24, seed => seed), 4, seed => {
    all = random_tasks(seed)
    with_project(project => check(project, all, seed))
    makerules.plan(all.map(task => task.step())).patterns.size
  })

  if factored.any(count => count == 0) { panic("a project had no pattern rules to try") }
}

// Layers of similar tasks, a few of which differ in some small way.
fn random_tasks(seed: Int) -> List<Task> {
  var rng = random.new(seed), all = List<Task>()
  for layer in 1..=3 {
    has_header = rng.below(2) == 0
    shared = file(rng.below(layer), stems[rng.below(stems.size)])
    for stem in stems {
      var task = Task {
        inputs: [file(layer - 1, stem), copy shared],
        outputs: [file(layer, stem)],
        flag: "-c",
      }

      if has_header { task.outputs.push("headers/{stem}.{layer}.h") }
      match rng.below(10) {
        0 => task.flag = "-D{stem}"
        1 => task.inputs[1] = file(rng.below(layer), stems[rng.below(stems.size)])
        2 => task.outputs.push("extra/{layer}/{stem}")
        else => {}
      }

      all.push(task)
    }
  }

  rng.shuffle(edit all)
  all
}

fn file(layer: Int, stem: Str) -> Text { "layer{layer}/{stem}.f{layer}" }

fn Task.step(self) -> Step {
  inputs = @inputs.map(path => Argument.joined_input("i:", path))
  outputs = @outputs.map(path => Argument.joined_output("o:", path))
  script(tool, inputs + outputs + [:word(@flag)])
}

fn Task.log_line(self) -> Text {
  (@inputs.map(path => "i:{path}") + @outputs.map(path => "o:{path}") + [@flag]).join(" ")
}

fn check(project: Project, all: [Task], seed: Int) {
  _ = project.generate(all.map(task => task.step()))
  sources = stems.map(stem => "\"{file(0, stem)}\"").join(" ")
  _ = project.run("mkdir -p layer0/net; touch {sources} log")
  before = project.run(list_files)
  check_runs(project, all)

  var rng = random.new(seed)
  for _ in 0..2 {
    source = file(0, stems[rng.below(stems.size)])
    project.age()
    _ = project.run("echo more >> \"{source}\"")
    check_runs(project, reached(all, [source]))

    task = all[rng.below(all.size)]
    project.age()
    _ = project.run("rm \"{task.outputs[rng.below(task.outputs.size)]}\"")
    check_runs(project, reached(all, task.outputs) + [copy task])
  }

  project.check("make -s clean; {list_files}", before)
}

fn check_runs(project: Project, due: [Task]) {
  expected = due.map(task => "{task.log_line()}\n").sorted().join("")
  project.check(": > log; make -s -j4; make -q; LC_ALL=C sort log", expected)
}

// The tasks that read these files, however indirectly.
fn reached(all: [Task], files: [Text]) -> List<Task> {
  var changed = Set.of(files)
  for _ in all {
    for task in all {
      if task.inputs.any(input => changed.has(input)) { changed.extend(task.outputs) }
    }
  }

  all.filter(task => task.inputs.any(input => changed.has(input)))
}
