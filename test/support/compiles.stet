// A small C project whose compile steps have dependency lists.

import makerules { Argument, Step }
import ./project { Project, copy_step }

pub type Form = as_word | joined | hidden

pub fn compile(stem: Str, extra: [Argument] = [], form: Form = :as_word) -> Step {
  file = "out/{stem}.d"
  list: List<Argument> = match form {
    :as_word => [:word("-MF"), :dependency_list(file)]
    :joined => [:joined_dependency_list("-MF", file)]
    :hidden => [:hidden_dependency_list(file)]
  }

  start: List<Argument> = [:word("cc"), :word("-Igen"), :word("-MMD")]
  end: List<Argument> = [:word("-c"), :input("src/{stem}.c"), :word("-o"), :output("out/{stem}.o")]
  Step { name: "compile {stem}", command: start + extra + list + end }
}

pub const link = Step {
  name: "link",
  command: [:word("cc"), :input("out/a.o"), :input("out/b.o"), :word("-o"), :output("app")],
}

pub const generate_header = copy_step("v.in", "gen/v.h")

pub fn write_sources(project: Project) {
  _ = project.run(`mkdir src; echo '// a' > src/a.h; echo '// common' > src/common.h`)
  _ = project.run(
    `printf '#include "common.h"\nextern int v; int main() { return v; }\n' > src/b.c`
  )
  include_in_a(project, ["a.h", "common.h"])
}

// The program exits with V, if one of the headers defines it.
pub fn include_in_a(project: Project, headers: [Text]) {
  includes = headers.map(header => "#include \"{header}\"\n").join("")
  project.write("src/a.c", includes + "#ifndef V\n#define V 0\n#endif\nint v = V;\n")
}

// Makes a change, and checks the last word of each command that one make then runs.
pub fn check_rebuilds(project: Project, change: Str, outputs: [Text]) {
  project.wait_for_clock()
  printed = project.run("{change}; LC_ALL=C make -j4; make -q")
  commands = printed.lines().filter(line => not line.contains("Nothing to be done"))
  if commands.map(line => "{line.cut_last(' ').1 else line}").sorted() != outputs.sorted() {
    panic("after {change}, make should build {outputs}, and printed {printed}")
  }
}
