// Writes a new makefile over a build. However the steps change, each output that was left
// unfinished has to be made again by whichever step now writes it, and one that was finished
// mustn't be.

import makerules { Argument, Step }
import tasks
import ./support/project { Project, copy_step, list_files, script, with_project }
import ./support/stopping { Ending, Form }

// The writer would take a long command's padding for outputs.
const forms = Form.all.filter(form => form is not :long_command)
const endings: List<Ending> = [:failed, :ignored, :killed]

// The second is too long to be part of a flag's name.
const outputs: List<Text> = ["out/a", "out/" + "a".repeat(240)]

fn main() {
  own = Argument.hidden_output("out/a")
  log = Argument.hidden_output("out/log")
  with_project(project => dropped_output(project, [own, log]))
  with_project(project => dropped_output(project, [log, own]))
  with_project(project => dropped_output(project, [own, :hidden_dependency_list("out/log")]))
  with_project(unrelated_step)
  with_project(dropped_bad_list)
  with_project(changed_command)
  with_project(dropped_finished_output)

  _ = tasks.map(forms, 4, before => {
    for output in outputs {
      for ending in endings {
        with_project(top => check_stopped(top, output, before, ending))
      }

      with_project(top => check_finished(top, output, before))
    }
  })
}

// The step writes each of its outputs. Only the reader of `output` shows what it left.
fn generate(top: Project, output: Str, form: Form) {
  writer = `for out; do echo half > $out; done; $STOP; for out; do echo whole: > $out; done`
  file = form.path(top, output)
  _ = top.generate([copy_step(file, "result")] + form.steps(file, writer))
}

fn check_stopped(top: Project, output: Str, before: Form, ending: Ending) {
  generate(top, output, before)
  stop = "STOP='{ending.command}' setsid -w {ending.make} -f ../Makefile result"
  _ = top.attempt("mkdir work; cd work; {stop}")
  _ = top.run("mv work stopped")
  for after in forms {
    generate(top, output, after)
    make = "make -sf ../Makefile"
    top.check(
      "cp -a stopped work; cd work; {make}; {make} -q; cat result # {before}, {ending}, {after}",
      "whole:\n",
    )
    _ = top.run("rm -r work")
  }
}

// A form with a marker is left out, since its other outputs would have to be made.
fn check_finished(top: Project, output: Str, before: Form) {
  generate(top, output, before)
  _ = top.run("mkdir work; cd work; make -f ../Makefile")
  for after in [before, :alone, :in_pattern, :absolute, :among_odd_names] {
    generate(top, output, after)
    _ = top.run("cd work; make -qf ../Makefile result # {before}, {after}")
  }
}

fn dropped_output(project: Project, files: [Argument]) {
  write = "echo half > out/a; test -e go && echo whole > out/a && : > out/log"
  _ = project.generate([script(write, files), copy_step("out/a", "c")])
  project.check_fails("make -s", "] Error 1")

  _ = project.generate([script(write, [:hidden_output("out/a")]), copy_step("out/a", "c")])
  project.check_fails("make", write)
  project.check("test ! -e c; touch go; make -s; make -q; cat c", "whole\n")
}

fn unrelated_step(project: Project) {
  write = "echo half > out/a; test -e go || sleep 60; echo whole > out/a"
  steps = [script(write, [:hidden_output("out/a")]), copy_step("out/a", "c")]
  _ = project.generate(steps)
  project.kill_when("make", "test -s out/a")

  _ = project.generate(steps + [copy_step("ch9.unfinished.md", "ch9.txt")])
  project.check("touch go ch9.unfinished.md; make -s; cat c", "whole\n")
  project.check("make -s clean; LC_ALL=C ls -A", "Makefile\nch9.unfinished.md\ngo\n")
}

// The command exits with 0, and it's the check of its list that fails the step.
fn dropped_bad_list(project: Project) {
  write = "echo ran; touch a; echo half a li > a.d"
  _ = project.generate([script(write, [:hidden_output("a"), :hidden_dependency_list("a.d")])])
  project.check_fails("make -s", "a.d: this isn't a dependency list\n")

  _ = project.generate([script(write, [:hidden_output("a")])])
  project.check("make -s; make -q", "ran\n")
}

fn print_step(word: Str, hidden: [Argument] = []) -> Step {
  Step { name: "print", command: [Argument.word("printf"), :word(word), :stdout("o")] + hidden }
}

// A new command only counts as a change if the makefile is an input.
fn changed_command(project: Project) {
  _ = project.generate([print_step("1")])
  _ = project.run("make")
  project.wait_for_clock()
  _ = project.generate([print_step("2")])
  project.check("make -q; make -s; cat o", "1")

  _ = project.generate([print_step("3", [:hidden_input("Makefile")])])
  project.check("make; cat o", "printf 3 > o\n3")
  project.check("make -s clean; {list_files}", ".\n./Makefile\n")
}

// Cleaning only knows the makefile's own steps.
fn dropped_finished_output(project: Project) {
  command: List<Argument> = [:word("touch"), :output("out/a")]
  _ = project.generate([Step { name: "both", command: command + [:output("out/b")] }])
  _ = project.run("make")
  _ = project.generate([Step { name: "one", command }])
  project.check("make -q; LC_ALL=C make | grep -c 'Nothing to be done'", "1\n")
  project.check("make -s clean; {list_files}", ".\n./Makefile\n./out\n./out/a.marker\n./out/b\n")
}
