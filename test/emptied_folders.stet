// A step whose command fails has to run again, whatever it did to its outputs' folders.

import makerules { Argument, Step }
import tasks
import ./support/project { Project, copy_step, script, snapshot, with_project }

// Shell lines that get rid of whatever the build keeps beside the outputs, or anywhere else.
const wipes: List<Text> = [
  "rm -rf out logs; mkdir out logs",
  "rm -rf out logs; mkdir out",
  "rm -rf out logs; mkdir logs",
  "mv out aside; mkdir out",
  "find . -mindepth 1 -delete; mkdir out logs",
]

// Shell lines that leave something unfinished at the output $1.
const leftovers: List<Text> = ["echo half > $1", "ln -s . $1", "ln -s nowhere $1"]

// How the command then ends, and the make that runs it.
table Ending   | command: Str    | make: Str {
  failed       | "exit 1"        | "make"
  ignored      | "exit 1"        | "make -i"
  killed_alone | "kill -KILL $$" | "make -k -j2"
}

// The step that writes the output. One has a command that's too long for the shell.
type Form = alone | at_top | in_pattern | last_of_many | with_list | long_command

fn main() {
  with_project(bundler)
  with_project(link_to_folder)
  _ = tasks.map(Form.all, 4, form => {
    for wipe in wipes {
      for leftover in leftovers {
        for ending in Ending.all {
          with_project(top => check_runs_again(top, form, "{wipe}; {leftover}", ending))
        }
      }
    }
  })
}

fn bundler(project: Project) {
  bundle = "rm -rf dist; mkdir dist; echo half > dist/app.js; test -e go; echo whole > dist/app.js"
  _ = project.generate([
    script(bundle, [:hidden_output("dist/app.js")]),
    copy_step("dist/app.js", "c"),
  ])
  _ = project.run("make -i")
  project.check_fails("make", bundle)
  project.check("touch go; make -s; make -q; cat c", "whole\n")
}

fn link_to_folder(project: Project) {
  link = "rm -rf dist; mkdir dist; ln -s ../assets dist/latest; exit 1"
  _ = project.generate([script(link, [:hidden_output("dist/latest")])])
  state = snapshot("assets")
  before = project.run("mkdir assets; {state}")
  for _ in 0..2 { project.check_fails("make", link) }
  project.check(state, before)
}

fn Form.output(self) -> Text {
  if self is :at_top { "a" } else { "out/a" }
}

fn writer(arguments: [Argument]) -> Step { script(`echo ran; eval "$RUN"`, arguments) }

fn Form.steps(self) -> List<Step> {
  own = Argument.output(@output())
  match self {
    :alone | :at_top => [writer([own])]
    :in_pattern => [writer([own]), writer([:output("out/b")])]
    :last_of_many => [writer(List.filled_by(30, at => Argument.hidden_output("logs/{at}")) + [own])]
    :with_list => [writer([own, :dependency_list("out/list")])]
    :long_command => [writer([own] + List.filled(200, Argument.word("x".repeat(1000))))]
  }
}

// The step has to run again under the same makefile, and under one where it has no other output.
fn check_runs_again(top: Project, form: Form, command: Str, ending: Ending) {
  goal = "-sf ../Makefile {form.output()}"
  label = "# {form}, {command}, {ending}"
  _ = top.generate(form.steps())
  _ = top.attempt("mkdir work; cd work; RUN='{command}; {ending.command}' {ending.make} {goal}")
  top.check_fails("cp -a work same; cd same; RUN=false make {goal} {label}", "ran\n")

  _ = top.generate([writer([:output(form.output())])])
  top.check("cd work; RUN='touch $1' make {goal}; make -q {goal} {label}", "ran\n")
}
