// A new makefile has to remember the steps that an older one left unfinished.

import makerules { Argument, Step }
import ./support/project { Project, copy_step, list_files, script, with_project }

fn main() {
  output = Argument.hidden_output("out/a")
  log = Argument.hidden_output("out/log")
  with_project(project => dropped_output(project, [output, log]))
  with_project(project => dropped_output(project, [log, output]))
  with_project(project => dropped_output(project, [output, :hidden_dependency_list("out/log")]))
  with_project(unrelated_step)
  with_project(dropped_bad_list)
  with_project(changed_command)
  with_project(dropped_finished_output)
}

fn dropped_output(project: Project, outputs: [Argument]) {
  write = "echo half > out/a; test -e go && echo whole > out/a && : > out/log"
  _ = project.generate([script(write, outputs), copy_step("out/a", "c")])
  project.check_fails("make -s", "] Error 1")

  _ = project.generate([script(write, [:hidden_output("out/a")]), copy_step("out/a", "c")])
  project.check_fails("make", write)
  project.check("test ! -e c; touch go; make -s; make -q; cat c", "whole\n")
}

fn unrelated_step(project: Project) {
  write = "echo half > out/a; test -e go || sleep 60; echo whole > out/a"
  steps = [script(write, [:hidden_output("out/a")]), copy_step("out/a", "c")]
  _ = project.generate(steps)
  project.kill_when("make", "test -s out/a")

  _ = project.generate(steps + [copy_step("ch9.unfinished.md", "ch9.txt")])
  project.check("touch go ch9.unfinished.md; make -s; cat c", "whole\n")
  project.check("make -s clean; LC_ALL=C ls -A", "Makefile\nch9.unfinished.md\ngo\n")
}

// The command exits with 0, and it's the check of its list that fails the step.
fn dropped_bad_list(project: Project) {
  write = "echo ran; touch a; echo half a li > a.d"
  _ = project.generate([script(write, [:hidden_output("a"), :hidden_dependency_list("a.d")])])
  project.check_fails("make -s", "a.d: this isn't a dependency list\n")

  _ = project.generate([script(write, [:hidden_output("a")])])
  project.check("make -s; make -q", "ran\n")
}

fn print_step(word: Str, hidden: [Argument] = []) -> Step {
  Step { name: "print", command: [Argument.word("printf"), :word(word), :stdout("o")] + hidden }
}

// A new command only counts as a change if the makefile is an input.
fn changed_command(project: Project) {
  _ = project.generate([print_step("1")])
  _ = project.run("make")
  project.wait_for_clock()
  _ = project.generate([print_step("2")])
  project.check("make -q; make -s; cat o", "1")

  _ = project.generate([print_step("3", [:hidden_input("Makefile")])])
  project.check("make; cat o", "printf 3 > o\n3")
  project.check("make -s clean; {list_files}", ".\n./Makefile\n")
}

// Cleaning only knows the makefile's own steps.
fn dropped_finished_output(project: Project) {
  command: List<Argument> = [:word("touch"), :output("out/a")]
  _ = project.generate([Step { name: "both", command: command + [:output("out/b")] }])
  _ = project.run("make")
  _ = project.generate([Step { name: "one", command }])
  project.check("make -q; LC_ALL=C make | grep -c 'Nothing to be done'", "1\n")
  project.check("make -s clean; {list_files}", ".\n./Makefile\n./out\n./out/a.marker\n./out/b\n")
}
