// A step whose only output is a symbolic link has to run when an input has changed, whatever
// happened to the file that the link leads to.

import makerules { Step }
import ./support/project { Project, script, with_project }

fn main() {
  with_project(edited_old_theme)
  for make in ["make -s", "make -s -j4"] {
    with_project(project => rebuilt_old_theme(project, make))
  }
}

fn logged_copy(from: Str, to: Str) -> Step {
  script("echo $2; cp $1 $2", [:input(from), :output(to)])
}

fn theme_steps() -> List<Step> {
  link = script(`echo theme.css; ln -s "$(cat choice)" theme.css`, [
    :hidden_input("choice"),
    :hidden_input("dark.css"),
    :hidden_input("light.css"),
    :hidden_output("theme.css"),
  ])

  [link, logged_copy("theme.css", "out/site.css")]
}

// Makes each change later than the one before.
fn change(project: Project, lines: [Text]) {
  for line in lines {
    project.wait_for_clock()
    _ = project.run(line)
  }

  project.wait_for_clock()
}

fn edited_old_theme(project: Project) {
  _ = project.generate(theme_steps())
  _ = project.run("echo dark > dark.css; echo light > light.css; echo dark.css > choice; make")
  change(project, ["echo light.css > choice", "echo darker > dark.css"])
  project.check("make -s; make -q; cat out/site.css", "theme.css\nout/site.css\nlight\n")
}

fn rebuilt_old_theme(project: Project, make: Str) {
  first = [logged_copy("dark.in", "dark.css"), logged_copy("dark.css", "out/dark.css")]
  _ = project.generate(first + theme_steps())
  _ = project.run("echo dark > dark.in; echo light > light.css; echo dark.css > choice; make")
  change(project, ["echo darker > dark.in", "echo light.css > choice"])
  project.check(
    "{make} > log; make -q; LC_ALL=C sort log; cat out/site.css",
    "dark.css\nout/dark.css\nout/site.css\ntheme.css\nlight\n",
  )
}
