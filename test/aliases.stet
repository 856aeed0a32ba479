// However an output's folder comes to be its input's, and however make is run, the input has to
// stay just as it was, and cleaning has to remove everything else.

import makerules { Argument, Step }
import tasks
import ./support/project { Project, Shape, copy_step, script, shapes, snapshot, with_project }

// `prepare` makes the two folders one. An input's folder that begins with / is in the project.
table Alias     | input: Str | output: Str   | prepare: Str {
  absolute      | "/src"     | "src"         | "true"
  from_above    | "src"      | "../work/src" | "true"
  linked_output | "src"      | "out"         | "ln -s src out"
  linked_input  | "in"       | "src"         | "ln -s src in"
  linked_later  | "src"      | "out"         | "make; rm -r out ran; ln -s src out"
}

// Shell lines that create the source $file. Make itself deletes a link that's newer than its file,
// if a recipe fails.
const sources: List<Text> = [
  "echo mine > $file; touch -t 200001010000 $file",
  "echo mine > real; touch -t 199001010000 real; ln -s ../real $file",
]

const ways_to_build: List<Text> = [
  "make -B",
  "make -Bk -j2",
  "make -Bi",
  "make -Bi MAKEFLAGS=",
  "make -B --eval=.IGNORE:",
]

fn main() {
  _ = tasks.map(shapes, 4, shape => {
    for alias in Alias.all {
      for source in sources { with_project(top => check(top, shape, alias, source)) }
    }
  })
}

fn step_for(stem: Str, input: Str, output: Str, shape: Shape) -> Step {
  log: List<Argument> = if shape.has_marker { [:stdout("{stem}.log")] } else { [] }
  script(
    `touch ran; cat "$1" > "$2"`,
    log + [:input("{input}/{stem}.h"), :output("{output}/{stem}.h")],
  )
}

fn check(top: Project, shape: Shape, alias: Alias, source: Str) {
  input = if alias.input.starts_with("/") {
    top.absolute("work{alias.input}")
  } else {
    "{alias.input}"
  }

  stems: List<Text> = if shape.is_pattern { ["a", "b"] } else { ["a"] }
  text = top.generate(
    [copy_step("s", "other/t")] + stems.map(stem => step_for(stem, input, alias.output, shape))
  )
  if text.count("touch ran") != 1 { panic("the steps should have one rule") }

  _ = top.run("mkdir -p work/src; mv Makefile work; cd work; touch s")
  _ = top.run("cd work; for file in src/a.h src/b.h; do {source}; done; {alias.prepare}")
  state = "cd work; {snapshot("src -mindepth 1")}; cat src/*; test ! -e ran"
  before = top.run(state)

  // The step may not be due, and then make has nothing to refuse.
  _ = top.attempt("cd work; make")
  top.check(state, before)

  refusal = "{alias.output}/a.h: this is its step's own input, {input}/a.h\n"
  for make in ways_to_build + ["make clean"] {
    top.check_fails("cd work; {make}", refusal)
    top.check(state, before)
  }

  top.check("cd work; find . -name other -o -name '*.log*'", "")
  _ = top.attempt("cd work; make -i clean")
  top.check(state, before)
}
