// A step whose command fails has to run again, whatever it did to its outputs' folders.

import ./support/project { Project, copy_step, script, with_project }

fn main() {
  with_project(bundler)
  with_project(link_to_folder)
}

fn bundler(project: Project) {
  bundle = "rm -rf dist; mkdir dist; echo half > dist/app.js; test -e go; echo whole > dist/app.js"
  _ = project.generate([
    script(bundle, [:hidden_output("dist/app.js")]),
    copy_step("dist/app.js", "c"),
  ])
  _ = project.run("make -i")
  project.check_fails("make", bundle)
  project.check("touch go; make -s; make -q; cat c", "whole\n")
}

fn link_to_folder(project: Project) {
  link = "rm -rf dist; mkdir dist; ln -s ../assets dist/latest; exit 1"
  _ = project.generate([script(link, [:hidden_output("dist/latest")])])
  state = `find assets -printf '%p %T@ %C@\n'`
  before = project.run("mkdir assets; {state}")
  for _ in 0..2 { project.check_fails("make", link) }
  project.check(state, before)
}
