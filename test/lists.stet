// Has a step write lists of every form, good and bad, and checks what make then watches.

import tasks
import ./support/project { Project, copy_step, list_files, script, with_project }

// Each list, and which of the files a, b and c it names.
const good_lists: List<(Text, Text)> = [
  ("", ""),
  (" \n\n", ""),
  ("x:", ""),
  ("x: a", "a"),
  ("c k:l.o  y\\ z :  a   b \n", "ab"),
  ("c \\\n x: \\\n a\\\nb \\\n\nc\n", "ab"),
  ("x:\\\n a \\\n", "a"),
  ("\nx: a\n", "a"),
  ("x: a\ny: b\n\ttouch bad\n$(shell touch bad)\nc:\n*\0", "a"),
  ("x: .//a ./sub/.././b a\n", "ab"),
  ("x: out/x ./out//x.d out/x.d.marker Makefile c\n", "c"),
]

const other_forms: List<Text> = [
  "half a li\n", "x:a\n", ": a\n", "x\n: a\n", "x \\\n", "x:\ta\n", "x := a\n",
]

const unwatchable: List<Text> = [
  "a*",
  "a?",
  "[a]",
  "a\\b",
  "a\\:b",
  "a\tb",
  "a\r",
  "a\0b",
  "~a",
  "./~a",
  "-lm",
  "a\\ ",
  "a&",
  "a(b)",
  "$(shell\\ touch\\ bad)",
  "sub/",
  "sub/.",
  "..",
  ".FORCE",
  ".IGNORE",
  "all",
  "./clean",
  "a/".repeat(2048) + "a",
]

// Shell lines that leave something other than a list at $1.
const leftovers: List<Text> = [
  "echo half a li > $1",
  "echo 'x: result clean' > $1",
  "mkfifo $1",
  "ln -s . $1",
  "ln -s nowhere $1",
  "ln -s /dev/zero $1",
]

fn main() {
  _ = tasks.map(
    good_lists,
    4,
    ((list, named)) => with_project(project => good_list(project, list, named)),
  )
  for list in other_forms {
    with_project(project => bad_list(project, list, "out/x.d: this isn't a dependency list\n"))
  }

  _ = tasks.map(unwatchable, 4, name => with_project(project => {
    bad_list(project, "x: a {name}\n", "out/x.d: make can't watch this name: ")
  }))

  for leftover in leftovers {
    for ending in ["exit 0", "exit 1", "kill -KILL 0"] {
      with_project(project => stopped_step(project, leftover, ending))
    }
  }

  with_project(only_output)
  with_project(gone_files)
  with_project(awaited_source_is_output)
  with_project(written_makefile)
  with_project(failure_elsewhere)
}

// The step's list is a copy of the file `given`, and another step reads its output.
fn set_up(project: Project, list: Str, first: Str = "true") {
  write = script("echo ran; touch $2; {first}; cp given $1", [
    :dependency_list("out/x.d"),
    :output("out/x"),
  ])
  _ = project.generate([write, copy_step("out/x", "result")])
  project.write("given", list)
  _ = project.run("mkdir sub; touch a b c")
}

fn good_list(project: Project, list: Str, named: Str) {
  set_up(project, list)
  before = project.run(list_files)
  project.check("make -s; make -q", "ran\n")
  for file in ["a", "b", "c"] {
    project.age()
    project.check("touch {file}; make -s; make -q", if named.contains(file) { "ran\n" } else { "" })
  }

  project.check("make -s clean; {list_files}", before)
}

fn bad_list(project: Project, list: Str, message: Str) {
  set_up(project, list)
  before = project.run(list_files)
  for make in ["make -s", "make -sk -j2 result", "make -si > /dev/null 2>&1; make -s out/x"] {
    project.check_fails("test ! -e result; {make}", "ran\n{message}")
  }

  project.check("make -s clean; {list_files}", before)
}

fn stopped_step(project: Project, leftover: Str, ending: Str) {
  set_up(project, "x: a\n", "if test -n \"$STOP\"; then {leftover}; {ending}; fi")
  before = project.run(list_files)
  stop = "if STOP=yes setsid -w make -B; then exit 1; fi"
  _ = project.run(stop)
  project.check("timeout 60 make -s; make -q", "ran\n")
  _ = project.run(stop)
  project.check("timeout 60 make -s clean; {list_files}", before)
}

fn only_output(project: Project) {
  _ = project.generate([script("cat given", [:stdout("-"), :hidden_dependency_list("-")])])
  for _ in 0..2 {
    project.check_fails("echo half > given; make ./-", "-: this isn't a dependency list\n")
  }

  project.check("echo x: a > given; touch a; make -s; make -q; rm a; make -q || echo $?", "1\n")
}

// A make that stops early doesn't cost the steps that have finished.
fn failure_elsewhere(project: Project) {
  write = script("echo ran; echo x: a > $1", [:dependency_list("x.d")])
  wait = "until test -e x.d; do sleep 0.01; done; test -e a; touch $1"
  _ = project.generate([write] + ["y", "z"].map(file => script(wait, [:output(file)])))
  project.check_fails("make -s -j2", "ran\n")
  project.check("touch -t 200001010000 a; make -s", "")
}

fn gone_files(project: Project) {
  set_up(project, "x: link\n")
  project.check("make -s; make -s", "ran\nran\n")
  project.check("ln -s a link; make -s > /dev/null; make -q; rm a; make -s", "ran\n")

  // This step removes the listed file after make has started.
  remove = script("rm b; touch $1", [:output("y")])
  _ = project.generate([remove, script("echo ran; echo x: b > $1", [:dependency_list("x.d")])])
  project.check("make -s x.d; make -s", "ran\nran\n")
}

// A file that stays gone mustn't restart make forever.
fn written_makefile(project: Project) {
  write = script("echo ran; echo x: gone > $1; cp saved $2", [
    :dependency_list("x.d"),
    :output("Makefile"),
  ])
  _ = project.generate([write])
  project.check("cp Makefile saved; timeout 60 make -s", "ran\n")

  earlier = script("echo x: gone > $1; cp saved $2", [:dependency_list("x.d"), :output("next")])
  _ = project.generate([earlier, copy_step("next", "Makefile")])
  project.check_fails(
    "cp Makefile saved; timeout 60 make -s",
    "'x.d' keeps the makefile out of date",
  )
  project.check("timeout 60 make -s clean; ls -A", "saved\n")
}

fn awaited_source_is_output(project: Project) {
  _ = project.generate([
    script("touch $1 $2", [:dependency_list("x.d"), :output("out/a"), :awaited("src/a")]),
  ])
  _ = project.run("mkdir src; echo mine > src/a; ln -s src out")
  for make in ["make", "make clean"] {
    project.check_fails(make, "out/a: this is its step's own input, src/a\n")
  }

  project.check("cat src/a", "mine\n")
}
