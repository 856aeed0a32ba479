// An output that's its step's own input is a source, which make mustn't remove or change.

import makerules { Step }
import ./support/project { Project, copy_step, with_project }

fn main() {
  with_project(absolute_source)
  with_project(linked_folder)
  with_project(link_to_source)
}

fn refusal(output: Str, input: Str) -> Text { "{output}: this is its step's own input, {input}\n" }

fn absolute_source(project: Project) {
  source = project.absolute("config.h")
  _ = project.generate([copy_step(source, "config.h"), copy_step("s", "t")])
  _ = project.run("echo mine > config.h; touch s then")
  project.age()
  project.check_fails("make t; make -sB config.h", refusal("config.h", source))
  project.check_fails("make -s clean", refusal("config.h", source))
  project.check("cat config.h; find config.h -newer then", "mine\n")
  project.check("LC_ALL=C ls -A", "Makefile\nconfig.h\ns\nthen\n")
}

fn linked_folder(project: Project) {
  _ = project.generate(["a", "b"].map(stem => copy_step("src/{stem}.txt", "out/{stem}.txt")))
  _ = project.run("mkdir src other; echo a > src/a.txt; echo b > src/b.txt; ln -s src out")
  for make in ["make -B -k", "make clean"] {
    project.check_fails(make, refusal("out/a.txt", "src/a.txt"))
    project.check("cat src/*", "a\nb\n")
  }

  project.check("rm out; ln -s other out; make -sBk; cat other/*", "a\nb\n")
  project.check("make -s clean; ls -A other; cat src/*", "a\nb\n")
}

fn link_to_source(project: Project) {
  source = project.absolute("src/a.txt")
  _ = project.generate([
    Step {
      name: "link",
      command: [:word("ln"), :word("-s"), :input(source), :output("out/a.txt")],
    },
  ])

  project.check("mkdir src; echo a > src/a.txt; make -s; make -sB; cat out/a.txt", "a\n")
  project.check("make -s clean; ls -A; cat src/a.txt", "Makefile\nsrc\na\n")
}
