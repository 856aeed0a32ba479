// Builds C programs whose headers are only known from the real compiler's dependency lists.

import makerules { Argument }
import shlex
import ./support/compiles {
  Form, check_rebuilds, compile, generate_header, include_in_a, link, write_sources,
}
import ./support/project { Project, copy_step, list_files, script, with_project }

fn main() {
  for form in Form.all { with_project(project => edited_headers(project, form)) }
  with_project(project => deleted_header(project, []))
  with_project(project => deleted_header(project, [:word("-MP")]))
  with_project(generated_header)
  with_project(missed_header)
  with_project(missed_despite_waiting)
  with_project(new_makefile)
  with_project(needed_source)
  with_project(odd_headers)
}

const everything: List<Text> = ["out/a.o", "out/b.o", "app"]

fn edited_headers(project: Project, form: Form) {
  write_sources(project)
  text = project.generate([compile("a", [], form), compile("b", [], form), link])
  if text.count("\tcc -Igen") != 1 { panic("the compile steps should be one pattern rule") }

  before = project.run(list_files)
  check_rebuilds(project, "true", everything)
  check_rebuilds(project, "touch src/a.h", ["out/a.o", "app"])
  check_rebuilds(project, "touch src/common.h", everything)
  check_rebuilds(project, "rm out/b.d", ["out/b.o", "app"])
  project.check("make -s clean; {list_files}", before)
}

fn deleted_header(project: Project, extra: [Argument]) {
  write_sources(project)
  _ = project.generate([compile("a", extra), compile("b", extra), link])
  check_rebuilds(project, "true", everything)
  project.check_fails("rm src/a.h; LC_ALL=C make", "fatal error")
  include_in_a(project, ["c.h", "common.h"])
  check_rebuilds(project, "touch src/c.h", ["out/a.o", "app"])
  check_rebuilds(project, "touch src/c.h", ["out/a.o", "app"])
  check_rebuilds(project, "touch src/a.h", [])
}

fn generated_header(project: Project) {
  write_sources(project)
  include_in_a(project, ["../gen/v.h"])
  awaits: List<Argument> = [:awaited("gen/v.h")]
  _ = project.generate([compile("a", awaits), compile("b", awaits), link, generate_header])
  project.check("echo '#define V 1' > v.in; make out/b.o | sed 's/.* //'", "gen/v.h\nout/b.o\n")
  check_rebuilds(project, "true", ["out/a.o", "app"])
  check_rebuilds(project, "echo '#define V 2' > v.in", ["gen/v.h", "out/a.o", "app"])
  project.check("./app || echo $?", "2\n")
  check_rebuilds(project, "rm -r gen", ["gen/v.h", "out/a.o", "app"])
  project.check("make -s clean all; make -q; ./app || echo $?", "2\n")
}

const missed = "out/a.d: another step makes gen/v.h, so it has to be awaited or be an input\n"

fn missed_header(project: Project) {
  write_sources(project)
  include_in_a(project, ["v.h"])
  _ = project.generate([compile("a"), compile("b"), link, generate_header])
  _ = project.run("touch v.in; make gen/v.h")
  for _ in 0..2 { project.check_fails("make", "-o out/a.o\n{missed}") }
  project.check_fails("make -k -j4", missed)
  project.check("test ! -e app; make -s clean; ls -A", "Makefile\nsrc\nv.in\n")
}

fn missed_despite_waiting(project: Project) {
  write =
    script("echo ran; echo x: ./gen//v.h > $1", [:dependency_list("out/a.d"), :input("between")])
  _ = project.generate([write, copy_step("gen/v.h", "between"), generate_header])
  for _ in 0..2 { project.check_fails("touch v.in; make -s", "ran\n{missed}") }
}

// A list from an earlier build is judged by the steps as they are now.
fn new_makefile(project: Project) {
  write_sources(project)
  include_in_a(project, ["v.h"])
  _ = project.generate([compile("a")])
  check_rebuilds(project, "mkdir gen; touch v.in gen/v.h", ["out/a.o"])
  _ = project.generate([compile("a", [:awaited("gen/v.h")]), generate_header])
  check_rebuilds(project, "touch v.in", ["gen/v.h", "out/a.o"])
  _ = project.generate([compile("a"), generate_header])
  project.check_fails("make", missed)
}

// A source that one step lists still has to be there for a step that needs it, and only for that.
fn needed_source(project: Project) {
  write_sources(project)
  for need in [Argument.awaited("src/a.h"), :hidden_input("src/a.h")] {
    include_in_a(project, ["a.h"])
    _ = project.generate([compile("a"), compile("b", [copy need])])
    _ = project.run("touch src/a.h; make; rm src/a.h")
    project.check_fails("LC_ALL=C make out/b.o", "No rule to make target 'src/a.h'")
    include_in_a(project, [])
    project.check("make -s out/a.o", "")
  }
}

fn odd_headers(project: Project) {
  headers: List<Text> = [
    "a b.h",
    "c#d.h",
    "e$f.h",
    "g=h.h",
    "i;j.h",
    "k:l.h",
    "m%n.h",
    "q|r.h",
    "$(shell touch bad).h",
  ]

  write_sources(project)
  include_in_a(project, headers)
  for header in headers { project.write("src/{header}", "// {header}\n") }
  _ = project.generate([compile("a"), compile("b"), link])
  check_rebuilds(project, "true", everything)
  for header in headers {
    check_rebuilds(project, "touch src/{shlex.quote(header)}", ["out/a.o", "app"])
  }

  project.check("make -s clean; find . -name bad", "")
}
