// However the steps change after a build has stopped, each output that was left unfinished has to
// be made again by whichever step now writes it, and one that was finished mustn't be.

import tasks
import ./support/project { Project, copy_step, with_project }
import ./support/stopping { Ending, Form }

// The writer would take a long command's padding for outputs.
const forms = Form.all.filter(form => form is not :long_command)
const endings: List<Ending> = [:failed, :ignored, :killed]

// The second is too long to be part of a flag's name.
const outputs: List<Text> = ["out/a", "out/" + "a".repeat(240)]

fn main() {
  _ = tasks.map(forms, 4, before => {
    for output in outputs {
      for ending in endings {
        with_project(top => check_stopped(top, output, before, ending))
      }

      with_project(top => check_finished(top, output, before))
    }
  })
}

// The step writes each of its outputs. Only the reader of `output` shows what it left.
fn generate(top: Project, output: Str, form: Form) {
  writer = `for out; do echo half > $out; done; $STOP; for out; do echo whole: > $out; done`
  file = form.path(top, output)
  _ = top.generate([copy_step(file, "result")] + form.steps(file, writer))
}

fn check_stopped(top: Project, output: Str, before: Form, ending: Ending) {
  generate(top, output, before)
  stop = "STOP='{ending.command}' setsid -w {ending.make} -f ../Makefile result"
  _ = top.attempt("mkdir work; cd work; {stop}")
  _ = top.run("mv work stopped")
  for after in forms {
    generate(top, output, after)
    make = "make -sf ../Makefile"
    top.check(
      "cp -a stopped work; cd work; {make}; {make} -q; cat result # {before}, {ending}, {after}",
      "whole:\n",
    )
    _ = top.run("rm -r work")
  }
}

// A form with a marker is left out, since its other outputs would have to be made.
fn check_finished(top: Project, output: Str, before: Form) {
  generate(top, output, before)
  _ = top.run("mkdir work; cd work; make -f ../Makefile")
  for after in [before, :alone, :in_pattern, :absolute, :among_odd_names] {
    generate(top, output, after)
    _ = top.run("cd work; make -qf ../Makefile result # {before}, {after}")
  }
}
