// Every path that a step may use has to work in a dependency list too.

import makerules { Argument, Step }
import shlex
import tasks
import ./support/odd_names
import ./support/project { Project, script, with_project }

fn main() {
  _ = tasks.map(
    odd_names.pairs(),
    4,
    ((first, second)) => with_project(project => check_listed(project, first, second)),
  )
}

// The names are used in turn as listed sources, as awaited and missed outputs, and as lists.
fn check_listed(project: Project, first: Str, second: Str) {
  both = [first, second]
  one = shlex.quote("./{first}")
  files = "{one} {shlex.quote("./{second}")}"
  listed = both.map(file => file.replace(" ", `\ `).replace("#", `\#`).replace("$", "$$"))
  project.write("given", "x: {listed.join(" ")}\n")
  reruns = "make -s; make -q"

  _ = project.generate([list_step("x.d", [])])
  _ = project.run(`for name in ` + files + `; do mkdir -p "${name%/*}"; touch "$name"; done`)
  project.check(reruns, "ran\n")
  project.age()
  project.check("touch {one}; {reruns}; rm {files}; make -s; make -s clean", "ran\nran\n")

  makers = both.map(file => script(`touch "./$1"`, [:output(file), :input("source")]))
  _ = project.generate(
    makers + both.map(file => list_step("out/{file}", [
      :awaited(file),
      :awaited(first),
      :awaited(second),
    ]))
  )
  project.check("touch source; {reruns}", "ran\nran\n")
  project.age()
  project.check("touch source; {reruns}; make -s clean", "ran\nran\n")

  _ = project.generate(makers + [list_step("x.d", [])])
  project.check_fails("make -s", "x.d: another step makes {first},")
  _ = project.run("make clean")

  _ = project.generate(both.map(file => list_step(file, [])))
  project.check_fails("make -s", "{first}: another step makes {second},")
  project.check(
    "echo x: source > given; {reruns}; make -s clean; ls -A",
    "ran\nran\nMakefile\ngiven\nsource\n",
  )
}

fn list_step(list: Str, awaited: [Argument]) -> Step {
  script(`echo ran; cp given "./$1"`, [Argument.dependency_list(list)] + awaited)
}
