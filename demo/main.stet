// Prints the makefile for the small C program in demo/src, whose table of squares is generated.

import io
import makerules { Argument, Step }

// The compiler lists the headers, so only the one that has to be generated first is mentioned.
fn compile(stem: Str, folder: Str) -> Step {
  Step {
    name: "compile {stem}",
    command: [
      :word("cc"),
      :word("-Ibuild/gen"),
      :word("-MMD"),
      :joined_dependency_list("-MF", "build/{stem}.d"),
      :word("-c"),
      :input("{folder}/{stem}.c"),
      :word("-o"),
      :output("build/{stem}.o"),
      :awaited("build/gen/squares.h"),
    ],
  }
}

fn main() {
  // This step has two outputs, so it gets a marker file.
  generate = Step {
    name: "generate the table",
    command: [
      :word("sh"),
      :input("src/squares.sh"),
      :output("build/gen/squares.c"),
      :output("build/gen/squares.h"),
    ],
  }

  stems: List<Text> = ["main", "show", "squares"]
  objects = stems.map(stem => Argument.input("build/{stem}.o"))
  link = Step {
    name: "link",
    command: [Argument.word("cc"), :word("-o"), :output("build/squares")] + objects,
  }

  // The first two compile steps become one pattern rule.
  steps = [
    generate,
    compile("main", "src"),
    compile("show", "src"),
    compile("squares", "build/gen"),
    link,
  ]
  io.write_stdout(makerules.plan(steps).text())
}
