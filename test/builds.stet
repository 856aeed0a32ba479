// The basics, with the real make: each step runs once and has to write its outputs, and cleaning
// undoes the build.

import makerules { Step }
import ./support/project { Project, copy_step, list_files, script, with_project }

fn main() {
  with_project(several_outputs)
  with_project(unwritten_outputs)
  with_project(built_in_rules)
  with_project(generated_program)
  with_project(cleaning)
}

fn several_outputs(project: Project) {
  split = script(`echo run >> log; sleep 0.1; for out in "$2" "$3"; do cp "$1" "$out"; done`, [
    :input("source"),
    :output("a"),
    :output("b"),
  ])

  _ = project.generate([copy_step("a", "x"), copy_step("b", "y"), split])
  project.check("echo 1 > source; make -s -j8; make -q; cat log x y", "run\n1\n1\n")

  // Asking for one output mustn't hide the change from the other's consumer.
  project.age()
  project.check("rm log; echo 2 > source; make -s x; make -s -j8; cat log x y", "run\n2\n2\n")

  for lost in ["a", "b", "a b", "a.marker"] {
    project.age()
    project.check("rm log {lost}; make -s -j8; make -q; cat log a b", "run\n2\n2\n")
  }
}

// Each step leaves out b, as after a typing mistake. The last two become a pattern rule.
fn unwritten_outputs(project: Project) {
  pair = Step { name: "pair", command: [:word("touch"), :output("a"), :hidden_output("b")] }
  only = Step { name: "only", command: [:word("true"), :input("source"), :output("b")] }
  similar = ["b", "c"].map(file => script("touch c", [:input("source"), :output(file)]))
  for steps in [[copy pair], [copy only], copy similar] {
    _ = project.generate(steps)

    // A second try can't succeed either, and nor can one that finds a b from an earlier build.
    for prepare in ["rm -f a b c; touch source", "true", "rm -f a; touch -t 200001010000 b"] {
      project.check_fails("{prepare}; make -s", "b: its step didn't write it\n")
    }
  }

  _ = project.generate([pair])
  project.check_fails("make -s a", "b: its step didn't write it\n")
}

// Make has a rule of its own that would replace the source `tool` with a copy of tool.sh.
fn built_in_rules(project: Project) {
  inner = Step {
    name: "inner make",
    command: [:word("make"), :word("-sf/dev/null"), :output("other")],
  }

  _ = project.generate([copy_step("tool", "x"), inner])
  _ = project.run("echo mine > tool; echo inner > other.sh")
  project.age()
  project.check("echo theirs > tool.sh; make > log; cat tool x other", "mine\nmine\ninner\n")
}

fn generated_program(project: Project) {
  use = Step { name: "use", command: [:input("./tool"), :stdin("text"), :stdout("loud")] }
  make_tool = script(`printf '#!/bin/sh\ntr a-z A-Z' > "$1"; chmod +x "$1"`, [:output("tool")])
  _ = project.generate([use, make_tool])
  project.check("echo hi > text; make -s; cat loud", "HI\n")
}

fn cleaning(project: Project) {
  pair =
    script(`touch "$1" "$2"`, [:output("clean/deep/a"), :output("src/b"), :hidden_input("src/in")])
  _ = project.generate([pair, copy_step("src/b", "out/c")])
  _ = project.run("mkdir src; touch src/in; make -s clean; make -s; touch out/mine")
  project.check(
    "make -s clean; {list_files}",
    ".\n./Makefile\n./out\n./out/mine\n./src\n./src/in\n",
  )
  project.check("make -s; make -s clean all; make -q; ls clean/deep", "a\na.marker\n")
}
