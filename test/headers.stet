// Builds C programs whose headers are only known from the real compiler's dependency lists.

import makerules { Argument }
import shlex
import ./support/compiles {
  Form, check_rebuilds, compile, generate_header, include_in_a, link, write_sources,
}
import ./support/project { Project, list_files, with_project }

fn main() {
  for form in Form.all { with_project(project => edited_headers(project, form)) }
  with_project(project => deleted_header(project, []))
  with_project(project => deleted_header(project, [:word("-MP")]))
  with_project(generated_header)
  with_project(odd_headers)
}

const everything: List<Text> = ["out/a.o", "out/b.o", "app"]

fn edited_headers(project: Project, form: Form) {
  write_sources(project)
  text = project.generate([compile("a", [], form), compile("b", [], form), link])
  if text.count("\tcc -Igen") != 1 { panic("the compile steps should be one pattern rule") }

  before = project.run(list_files)
  check_rebuilds(project, "true", everything)
  check_rebuilds(project, "touch src/a.h", ["out/a.o", "app"])
  check_rebuilds(project, "touch src/common.h", everything)
  check_rebuilds(project, "rm out/b.d", ["out/b.o", "app"])
  project.check("make -s clean; {list_files}", before)
}

fn deleted_header(project: Project, extra: [Argument]) {
  write_sources(project)
  _ = project.generate([compile("a", extra), compile("b", extra), link])
  check_rebuilds(project, "true", everything)
  project.check_fails("rm src/a.h; LC_ALL=C make", "fatal error")
  include_in_a(project, ["c.h", "common.h"])
  check_rebuilds(project, "touch src/c.h", ["out/a.o", "app"])
  check_rebuilds(project, "touch src/c.h", ["out/a.o", "app"])
  check_rebuilds(project, "touch src/a.h", [])
}

fn generated_header(project: Project) {
  write_sources(project)
  include_in_a(project, ["../gen/v.h"])
  awaits: List<Argument> = [:awaited("gen/v.h")]
  _ = project.generate([compile("a", awaits), compile("b", awaits), link, generate_header])
  project.check("echo '#define V 1' > v.in; make out/b.o | sed 's/.* //'", "gen/v.h\nout/b.o\n")
  check_rebuilds(project, "true", ["out/a.o", "app"])
  check_rebuilds(project, "echo '#define V 2' > v.in", ["gen/v.h", "out/a.o", "app"])
  project.check("./app || echo $?", "2\n")
  check_rebuilds(project, "rm -r gen", ["gen/v.h", "out/a.o", "app"])
  project.check("make -s clean all; make -q; ./app || echo $?", "2\n")
}

fn odd_headers(project: Project) {
  headers: List<Text> = [
    "a b.h",
    "c#d.h",
    "e$f.h",
    "g=h.h",
    "i;j.h",
    "k:l.h",
    "m%n.h",
    "q|r.h",
    "$(shell touch bad).h",
  ]

  write_sources(project)
  include_in_a(project, headers)
  for header in headers { project.write("src/{header}", "// {header}\n") }
  _ = project.generate([compile("a"), compile("b"), link])
  check_rebuilds(project, "true", everything)
  for header in headers {
    check_rebuilds(project, "touch src/{shlex.quote(header)}", ["out/a.o", "app"])
  }

  project.check("make -s clean; find . -name bad", "")
}
