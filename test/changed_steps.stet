// However the steps change after a build has stopped, each output that was left unfinished has to
// be made again by whichever step now writes it, and one that was finished mustn't be.

import makerules { Argument, Step }
import tasks
import ./support/project { Project, copy_step, script, with_project }

// The ways to have the output written.
type Form =
  | alone
  | first_of_two
  | last_of_many
  | with_list
  | in_pattern
  | absolute
  | among_odd_names

// What the command does once it has half written the output, and the make that runs it.
table Ending | command: Str   | make: Str {
  failed     | "false"        | "make"
  ignored    | "false"        | "make -i"
  killed     | "kill -KILL 0" | "make"
}

// The second is too long to be part of a flag's name.
const outputs: List<Text> = ["out/a", "out/" + "a".repeat(240)]

const odd_names: List<Text> = [
  "ch9.unfinished.md", "out/.a.unfinished", "out/.a.unfinished.copy", ".unfinished_/b",
]

fn main() {
  _ = tasks.map(Form.all, 4, before => {
    for output in outputs {
      for ending in Ending.all {
        with_project(top => check_stopped(top, output, before, ending))
      }

      with_project(top => check_finished(top, output, before))
    }
  })
}

// The step writes each of its outputs. Only the reader of `output` shows what it left.
fn steps_for(top: Project, output: Str, form: Form) -> List<Step> {
  file = if form is :absolute { top.absolute("work/{output}") } else { "{output}" }
  own = Argument.output(file)
  writers = match form {
    :alone | :absolute => [writer([own])]
    :first_of_two => [writer([own, :output("out/log")])]
    :last_of_many => [writer(List.filled_by(30, at => Argument.output("logs/{at}")) + [own])]
    :with_list => [writer([own, :dependency_list("out/list")])]
    :in_pattern => [writer([own]), writer([:output("out/b")])]
    :among_odd_names => [writer([own])] + odd_names.map(name => writer([:output(name)]))
  }

  [copy_step(file, "result")] + writers
}

fn writer(files: [Argument]) -> Step {
  script(`for out; do echo half > $out; done; $STOP; for out; do echo whole: > $out; done`, files)
}

fn generate(top: Project, output: Str, form: Form) {
  _ = top.generate(steps_for(top, output, form))
}

fn check_stopped(top: Project, output: Str, before: Form, ending: Ending) {
  generate(top, output, before)
  stop = "STOP='{ending.command}' setsid -w {ending.make} -f ../Makefile result"
  _ = top.attempt("mkdir work; cd work; {stop}")
  _ = top.run("mv work stopped")
  for after in Form.all {
    generate(top, output, after)
    make = "make -sf ../Makefile"
    top.check(
      "cp -a stopped work; cd work; {make}; {make} -q; cat result # {before}, {ending}, {after}",
      "whole:\n",
    )
    _ = top.run("rm -r work")
  }
}

// A form with a marker is left out, since its other outputs would have to be made.
fn check_finished(top: Project, output: Str, before: Form) {
  generate(top, output, before)
  _ = top.run("mkdir work; cd work; make -f ../Makefile")
  for after in [before, :alone, :in_pattern, :absolute, :among_odd_names] {
    generate(top, output, after)
    _ = top.run("cd work; make -qf ../Makefile result # {before}, {after}")
  }
}
