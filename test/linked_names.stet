// Puts every punctuation mark in the names of linked outputs and their inputs.

import shlex
import tasks
import ./support/odd_names
import ./support/project { Project, script, with_project }

fn main() {
  _ = tasks.map(
    odd_names.pairs(),
    4,
    ((first, _)) => with_project(project => check(project, first)),
  )
}

// The name is used for a link to a file that's dated in the future, and then for such a link's
// input. The project's own folder has odd characters too.
fn check(project: Project, file: Str) {
  enter = "mkdir -p 'a %:[b'; mv Makefile 'a %:[b' 2> /dev/null || true; cd 'a %:[b'"
  make = "make -s 2> /dev/null"
  for (input, link) in [("made/{file}", "{file}"), ("{file}", "links/{file}")] {
    _ = project.generate([
      script(`cp "./$1" "./$2"`, [:input("source"), :output(input)]),
      script(`echo ran; ln -s "$PWD/future" "./$2"`, [:input(input), :output(link)]),
    ])

    _ = project.run("{enter}; touch source future; make")
    project.age()
    project.check("{enter}; touch -t 209901010000 future; {make}", "")
    project.check("{enter}; touch {shlex.quote("./{input}")}; {make}", "ran\n")
    project.age()
    project.check(
      "{enter}; touch -t 209901010000 future; touch source; {make}; make -s clean",
      "ran\n",
    )
  }
}
