// A step whose command fails has to run again, whatever it did to its outputs' folders.

import tasks
import ./support/project { Project, copy_step, script, snapshot, with_project }
import ./support/stopping { Ending, Form }

// Shell lines that get rid of whatever the build keeps beside the outputs, or anywhere else.
const wipes: List<Text> = [
  "rm -rf out logs; mkdir out logs",
  "rm -rf out logs; mkdir out",
  "rm -rf out logs; mkdir logs",
  "mv out aside; mkdir out",
  "find . -mindepth 1 -delete; mkdir out logs",
]

// Shell lines that leave something unfinished at the output $OUT.
const leftovers: List<Text> = ["echo half > $OUT", "ln -s . $OUT", "ln -s nowhere $OUT"]

const endings: List<Ending> = [:failed, :ignored, :killed_going_on]

// Each form of step, and its output.
const writers: List<(Form, Text)> = [
  (:alone, "out/a"),
  (:alone, "a"),
  (:in_pattern, "out/a"),
  (:last_of_many, "out/a"),
  (:with_list, "out/a"),
  (:long_command, "out/a"),
]

fn main() {
  with_project(bundler)
  with_project(link_to_folder)
  _ = tasks.map(writers, 4, ((form, output)) => {
    for wipe in wipes {
      for leftover in leftovers {
        for ending in endings {
          with_project(top => check_runs_again(top, form, output, "{wipe}; {leftover}", ending))
        }
      }
    }
  })
}

fn bundler(project: Project) {
  bundle = "rm -rf dist; mkdir dist; echo half > dist/app.js; test -e go; echo whole > dist/app.js"
  _ = project.generate([
    script(bundle, [:hidden_output("dist/app.js")]),
    copy_step("dist/app.js", "c"),
  ])
  _ = project.run("make -i")
  project.check_fails("make", bundle)
  project.check("touch go; make -s; make -q; cat c", "whole\n")
}

fn link_to_folder(project: Project) {
  link = "rm -rf dist; mkdir dist; ln -s ../assets dist/latest; exit 1"
  _ = project.generate([script(link, [:hidden_output("dist/latest")])])
  state = snapshot("assets")
  before = project.run("mkdir assets; {state}")
  for _ in 0..2 { project.check_fails("make", link) }
  project.check(state, before)
}

// The step has to run again under the same makefile, and under one where it has no other output.
fn check_runs_again(top: Project, form: Form, output: Str, command: Str, ending: Ending) {
  writer = `echo ran; eval "$RUN"`
  goal = "-sf ../Makefile {output}"
  label = "# {form}, {output}, {command}, {ending}"
  _ = top.generate(form.steps(output, writer))
  _ = top.attempt(
    "mkdir work; cd work; OUT={output} RUN='{command}; {ending.command}' {ending.make} {goal}"
  )
  top.check_fails("cp -a work same; cd same; RUN=false make {goal} {label}", "ran\n")

  _ = top.generate(Form.alone.steps(output, writer))
  top.check("cd work; RUN='touch {output}' make {goal}; make -q {goal} {label}", "ran\n")
}
