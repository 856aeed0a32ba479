// Puts every punctuation mark in every part of an extra file's name, and cleans with the real make.

import makerules { Options }
import shlex
import tasks
import ./support/odd_names
import ./support/project { Project, copy_step, with_project }

fn main() {
  _ = tasks.map(
    odd_names.pairs(),
    4,
    ((first, second)) => with_project(project => check(project, first, second)),
  )
}

// The names are extra files alone, then with sources of the same file names, and then they're those
// sources, by way of a link.
fn check(project: Project, first: Str, second: Str) {
  files = "{shlex.quote("./{first}")} {shlex.quote("./{second}")}"
  create = `for file in ` + files + `; do mkdir -p "${file%/*}"; echo 1 > "$file"; done`
  options = Options { extra_files: [first, second] }
  _ = project.generate([], options)
  project.check("{create}; make -s clean; ls -A", "Makefile\n")

  _ = project.generate([copy_step("in/{first}", "x"), copy_step("in/{second}", "y")], options)
  project.check("{create}; make -s clean; ls -A", "Makefile\n")
  project.check_fails("{create}; ln -s . in; make clean", "{first}: this is a source, in/{first}\n")
  project.check("cat {files}", "1\n1\n")
}
