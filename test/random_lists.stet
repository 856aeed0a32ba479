// Builds random projects whose steps list sources and each other's outputs. After each change, a
// parallel make has to run exactly the steps that it reaches, and give what a fresh build would.

import makerules { Argument, Step }
import random
import tasks
import ./support/project { Project, script, with_project }

const size = 12

// The source $1 is a line of paths. The output $2 gets a checksum of their files, and $3 lists
// them.
const tool = `echo $2; for file in $(cat $1); do cksum < $file; done > $2; echo $2: $(cat $1) > $3`

// A task includes some of the headers and of the files that it awaits.
data Task { source: Text, output: Text, awaited: List<Text>, included: List<Text> = [] }

const headers: List<Text> = ["src/a.h", "src/b.h", "src/c.h", "src/d.h"]

fn main() {
  _ = tasks.map(
    List.filled_by(12, seed => seed),
    4,
    seed => with_project(project => check(project, seed)),
  )
}

fn Task.step(self) -> Step {
  files: List<Argument> = [:input(@source), :output(@output), :dependency_list("{@output}.d")]
  script(tool, files + @awaited.map(file => Argument.awaited(file)))
}

fn Task.rewrite(edit self, project: Project, edit rng: random.Rng) {
  @included = (headers + @awaited).filter(_ => rng.below(3) == 0)
  starts: List<Text> = ["", ".//", "src/../", project.absolute("")]
  project.write(@source, @included.map(file => starts[rng.below(starts.size)] + file).join(" "))
}

fn check(project: Project, seed: Int) {
  _ = project.run("mkdir src; touch {headers.join(" ")}")
  var rng = random.new(seed), all = List<Task>()
  for index in 0..size {
    awaited = all.filter(_ => rng.below(2) == 0).map(earlier => earlier.output)
    all.push(Task { source: "src/{index}.c", output: "gen/{index}.h", awaited })
    all[index].rewrite(project, edit rng)
  }

  var steps = all.map(task => task.step())
  rng.shuffle(edit steps)
  _ = project.generate(steps)
  check_runs(project, all, all.map(task => task.source))
  for _ in 0..4 {
    header = headers[rng.below(headers.size)]
    project.age()
    _ = project.run("echo more >> {header}")
    check_runs(project, all, [header])

    index = rng.below(size)
    project.age()
    all[index].rewrite(project, edit rng)
    check_runs(project, all, [all[index].source])
  }
}

fn check_runs(project: Project, all: [Task], edited: [Text]) {
  var changed = Set.of(edited), due = List<Text>()
  for task in all {
    if changed.has(task.source) or task.included.any(file => changed.has(file)) {
      changed.add(task.output)
      due.push("{task.output}\n")
    }
  }

  project.check("make -s -j4 > log; make -q; LC_ALL=C sort log", due.sorted().join(""))
  project.check("mv gen kept; make -s > log; diff -r gen kept; rm -r gen; mv kept gen", "")
}
