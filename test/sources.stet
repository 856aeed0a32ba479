// An output that's its step's own input is a source, which make mustn't remove or change. Nor may
// cleaning remove an extra file that's a source by another path.

import makerules { Argument, Options, Step }
import ./support/project { Project, copy_step, script, with_project }

fn main() {
  with_project(absolute_source)
  with_project(linked_folder)
  with_project(link_to_source)
  with_project(generated_input)
  with_project(many_namesakes)
  with_project(extra_source)
  with_project(extra_own_input)
  with_project(extra_output)
}

fn refusal(output: Str, input: Str) -> Text { "{output}: this is its step's own input, {input}\n" }

fn absolute_source(project: Project) {
  source = project.absolute("config.h")
  _ = project.generate([copy_step(source, "config.h"), copy_step("s", "t")])
  _ = project.run("echo mine > config.h; touch s then")
  project.age()
  project.check_fails("make t; make -sB config.h", refusal("config.h", source))
  project.check_fails("make -s clean", refusal("config.h", source))
  project.check("cat config.h; find config.h -newer then", "mine\n")
  project.check("LC_ALL=C ls -A", "Makefile\nconfig.h\ns\nthen\n")
}

fn linked_folder(project: Project) {
  _ = project.generate(["a", "b"].map(stem => copy_step("src/{stem}.txt", "out/{stem}.txt")))
  _ = project.run("mkdir src other; echo a > src/a.txt; echo b > src/b.txt; ln -s src out")
  for make in ["make -B -k", "make clean"] {
    project.check_fails(make, refusal("out/a.txt", "src/a.txt"))
    project.check("cat src/*", "a\nb\n")
  }

  project.check("rm out; ln -s other out; make -sBk; cat other/*", "a\nb\n")
  project.check("make -s clean; ls -A other; cat src/*", "a\nb\n")
}

fn link_to_source(project: Project) {
  source = project.absolute("src/a.txt")
  _ = project.generate([
    Step {
      name: "link",
      command: [:word("ln"), :word("-s"), :input(source), :output("out/a.txt")],
    },
  ])

  project.check("mkdir src; echo a > src/a.txt; make -s; make -sB; cat out/a.txt", "a\n")
  project.check("make -s clean; ls -A; cat src/a.txt", "Makefile\nsrc\na\n")
}

// The folder isn't there to be compared when make starts.
fn generated_input(project: Project) {
  output = project.absolute("gen/a")
  _ = project.generate([copy_step("s", "gen/a"), copy_step("gen/a", output)])
  project.check_fails("echo 1 > s; make -s", refusal(output, "gen/a"))
  project.check("cat gen/a", "1\n")
}

// The inputs are too many for one line of the shell, and only the last is one of the outputs.
fn many_namesakes(project: Project) {
  long = "x".repeat(200)
  inputs = List.filled_by(1000, at => Argument.hidden_input("{long}{at}/a"))
  _ = project.generate([script("touch $@", inputs + [:output("one/a"), :output("two/a")])])
  _ = project.run("seq -f {long}%g 0 999 | xargs mkdir; seq -f {long}%g/a 0 999 | xargs touch")
  _ = project.run("make -s; make -sB; rm -r two; ln -s {long}999 two")
  for make in ["make -sB", "make -s clean"] {
    project.check_fails(make, refusal("two/a", "{long}999/a"))
  }

  project.check("test ! -e one; ls two/", "a\n")
}

// One source is read, and the other awaited. Building goes on as if there were no extra files.
fn extra_source(project: Project) {
  step = script("touch $2", [:input("src/a.c"), :dependency_list("out/a.d"), :awaited("src/v.h")])
  _ = project.run("mkdir -p work/src; cd work; ln -s src same; echo mine | tee src/a.c src/v.h")
  folders: List<Text> = ["same", "../work/src", project.absolute("work/src")]
  for folder in folders {
    for name in ["a.c", "v.h"] {
      extra = "{folder}/{name}"
      _ = project.generate([copy step], Options { extra_files: [extra, "logs/{name}", "core"] })
      _ = project.run(
        "mv Makefile work; cd work; mkdir logs; touch logs/{name} core; make; make -q"
      )
      project.check_fails("make -sC work clean", "{extra}: this is a source, src/{name}\n")
      _ = project.run("make -iC work clean")
      project.check("cd work; LC_ALL=C ls -A; cat src/*", "Makefile\nsame\nsrc\nmine\nmine\n")
    }
  }
}

fn extra_own_input(project: Project) {
  extra_files: List<Text> = ["out/a", project.absolute("out/a"), "core"]
  _ = project.generate([copy_step("src/a", "out/a")], Options { extra_files })
  _ = project.run("mkdir src; echo mine > src/a; ln -s src out; touch core")
  project.check_fails("make -s clean", refusal("out/a", "src/a"))
  project.check("test ! -e core; cat src/a", "mine\n")
}

// An input that a step writes isn't a source.
fn extra_output(project: Project) {
  options = Options { extra_files: [project.absolute("gen/a")] }
  _ = project.generate([copy_step("s", "gen/a"), copy_step("gen/a", "b")], options)
  project.check("touch s; make -s; make -s clean; LC_ALL=C ls -A", "Makefile\ns\n")
}
