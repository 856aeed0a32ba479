// Plans a project of 100,000 steps, and has the real make read the result.

import makerules { Argument, Step }
import ./support/project { Project, with_project }

const size = 100_000

fn main() {
  with_project(wide_project)
  long_cycle()
}

fn object(index: Int) -> Text { "out/part{index % 100}/file{index}.o" }

fn compile(index: Int) -> Step {
  headers = List.filled_by(10, at => Argument.hidden_input("include/common{at}.h"))
  source = "src/part{index % 100}/file{index}.c"
  command: List<Argument> = [
    :word("cc"),
    :word("-c"),
    :input(source),
    :word("-o"),
    :output(object(index)),
  ]
  Step { name: source, command: command + headers }
}

fn wide_project(project: Project) {
  var steps = List.filled_by(size, compile)
  objects = List.filled_by(size, index => Argument.hidden_input(object(index)))
  steps.push(Step { name: "link", command: [Argument.word("link"), :output("app")] + objects })

  start = Clock.monotonic()
  text = project.generate(steps)
  Log.line("planned {steps.size} steps in {Clock.monotonic() - start}, as {text.size} bytes")
  if text.count("\tcc ") != 1 { panic("the compile steps should be one pattern rule") }

  // Make takes a rule that's added for a source as a sign that it exists.
  _ = project.run(`echo '%.c: ;' >> Makefile; echo '%.h: ;' >> Makefile`)
  project.check(
    "make -n > log; grep -c '^cc ' log; grep -E '^(cc|link) ' log | tail -n 1",
    "{size}\nlink app\n",
  )
  project.check(
    `grep file4321.o log | sed -E '/; (begin|check) /!{/^cc /!d}; s/.*; (begin|check) /\1 /; s/ && .*//'`,
    "begin {object(4321)}\ncc -c src/part21/file4321.c -o {object(4321)}\ncheck {object(4321)}\n",
  )
  project.check(
    "mkdir -p out/part99; touch {object(size - 1)}; make -s clean; ls",
    "Makefile\nlog\n",
  )
}

fn long_cycle() {
  steps = List.filled_by(size, index => Step {
    name: "copy",
    command: [:word("cp"), :input("f{(index + 1) % size}"), :output("f{index}")],
  })

  _ = makerules.plan(steps) catch :cycle(links) {
    if links.size != size { panic("the cycle has {links.size} steps") }
    return
  }

  panic("the cycle wasn't found")
}
