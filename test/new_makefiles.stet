// A new makefile has to remember the steps that an older one left unfinished.

import makerules { Argument }
import ./support/project { Project, copy_step, script, with_project }

fn main() {
  output = Argument.hidden_output("out/a")
  log = Argument.hidden_output("out/log")
  with_project(project => dropped_output(project, [output, log]))
  with_project(project => dropped_output(project, [log, output]))
  with_project(project => dropped_output(project, [output, :hidden_dependency_list("out/log")]))
  with_project(unrelated_step)
  with_project(dropped_bad_list)
}

fn dropped_output(project: Project, outputs: [Argument]) {
  write = "echo half > out/a; test -e go && echo whole > out/a && : > out/log"
  _ = project.generate([script(write, outputs), copy_step("out/a", "c")])
  project.check_fails("make -s", "] Error 1")

  _ = project.generate([script(write, [:hidden_output("out/a")]), copy_step("out/a", "c")])
  project.check_fails("make", write)
  project.check("test ! -e c; touch go; make -s; make -q; cat c", "whole\n")
}

fn unrelated_step(project: Project) {
  write = "echo half > out/a; test -e go || sleep 60; echo whole > out/a"
  steps = [script(write, [:hidden_output("out/a")]), copy_step("out/a", "c")]
  _ = project.generate(steps)
  project.kill_when("make", "test -s out/a")

  _ = project.generate(steps + [copy_step("ch9.unfinished.md", "ch9.txt")])
  project.check("touch go ch9.unfinished.md; make -s; cat c", "whole\n")
  project.check("make -s clean; LC_ALL=C ls -A", "Makefile\nch9.unfinished.md\ngo\n")
}

// The command exits with 0, and it's the check of its list that fails the step.
fn dropped_bad_list(project: Project) {
  write = "echo ran; touch a; echo half a li > a.d"
  _ = project.generate([script(write, [:hidden_output("a"), :hidden_dependency_list("a.d")])])
  project.check_fails("make -s", "a.d: this isn't a dependency list\n")

  _ = project.generate([script(write, [:hidden_output("a")])])
  project.check("make -s; make -q", "ran\n")
}
