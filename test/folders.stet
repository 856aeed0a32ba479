// However a folder comes to be at an output's path, make must never take it for the output, and
// must never remove a source that's in it.

import makerules { Argument, Step }
import ./support/project { Project, script, with_project }

// `prepare` runs before make. `command` is the step's, and its output is $1.
table Origin    | prepare: Str               | command: Str {
  was_there     | "mv mine a"                | "touch $1"
  replaced_file | "make -s; rm a; mv mine a" | "touch $1"
  written       | "true"                     | "mkdir $1"
  moved_there   | "true"                     | "mv mine $1"
  left_by_error | "true"                     | "mkdir $1; false"
  left_by_kill  | "true"                     | "mkdir $1; kill -9 $$"
}

const ways_to_make: List<Text> = [
  "make",
  "make -Bk -j2",
  "make -i",
  "make -i MAKEFLAGS=",
  "echo .IGNORE: a >> Makefile; make",
]

fn main() {
  for origin in Origin.all {
    for steps in shapes(origin) {
      with_project(project => check_is_refused(project, origin, steps))
      for make in ways_to_make {
        with_project(project => check_source_survives(project, origin, steps, make))
      }
    }
  }
}

// The output `a` in a plain rule, in a pattern, and first or last of several.
fn shapes(origin: Origin) -> List<List<Step>> {
  output = Argument.output("a")
  [
    [script(origin.command, [output])],
    [script(origin.command, [output]), script(origin.command, [:output("b")])],
    [script(origin.command, [output, :stdout("log")])],
    [script(origin.command, [:stdout("log"), output])],
  ]
}

fn set_up(project: Project, origin: Origin, steps: [Step]) {
  _ = project.generate(steps)
  _ = project.run("mkdir mine; echo precious > mine/source; {origin.prepare}")
}

// The second try finds what the first left, with dates that all look right.
fn check_is_refused(project: Project, origin: Origin, steps: [Step]) {
  set_up(project, origin, steps)
  project.check_fails("make -s a", "***")
  project.age()
  project.check_fails("make -s a", "] Error 1")
}

fn check_source_survives(project: Project, origin: Origin, steps: [Step], make: Str) {
  set_up(project, origin, steps)
  for goal in ["a", "a", "clean"] {
    _ = project.attempt("{make} {goal}")
    project.check("find . -name source -exec cat \{} +", "precious\n")
  }
}
