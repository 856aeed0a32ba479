// A step that began and didn't succeed has to run again, whatever it left.

import makerules { Step }
import ./support/project { Project, copy_step, list_files, script, with_project }

fn main() {
  with_project(failed_commands)
  with_project(killed_step)
  with_project(killed_pattern)
  with_project(failed_links)
  with_project(failed_touch)
  with_project(longest_names)
  with_project(source_named_like_flag)
  with_project(step_reads_its_folder)
  with_project(failed_makefile)
}

// Writes a line to $2, waits if the file `hold` is there, and then appends $1.
const waiting_copy = `echo first > "$2"; if test -e hold; then sleep 60; fi; cat "$1" >> "$2"`

fn killed_step(project: Project) {
  _ = project.generate([
    script(`echo one >> log; cp "$1" "$2"`, [:input("s"), :output("out/a")]),
    script("echo two >> log; {waiting_copy}", [:input("out/a"), :output("out/b")]),
    script(`echo three >> log; cp "$1" "$2"`, [:input("out/b"), :output("c")]),
  ])

  _ = project.run("echo second > s; touch hold")
  project.kill_when("make", "test -s out/b")
  project.check("rm hold log; make -q out/b || echo $?", "1\n")
  project.check("make -s; cat log c; ls -A out; make -q", "two\nthree\nfirst\nsecond\na\nb\n")
}

fn killed_pattern(project: Project) {
  text = project.generate(["a", "b"].map(stem => script(waiting_copy, [
    :input("{stem}.in"),
    :output("out/{stem}.txt"),
  ])))

  if not text.contains("out/%.txt: %.in") { panic("the steps should share a pattern rule") }
  for (next, expected) in [
    ("make -n > /dev/null; make -s; cat out/a.txt out/b.txt", "first\nnew\nfirst\nnew\n"),
    ("make -s clean; {list_files}", ".\n./Makefile\n./a.in\n./b.in\n"),
  ] {
    _ = project.run("echo old | tee a.in b.in; make -B")
    project.age()
    _ = project.run("echo new | tee a.in b.in; touch hold")
    project.kill_when("make -j2", `test "$(cat out/a.txt out/b.txt | tr -d '\n')" = firstfirst`)
    project.check("rm hold; {next}", expected)
  }
}

fn failed_links(project: Project) {
  for place in ["nowhere", "."] {
    _ = project.generate([script("echo ran >> log; ln -s {place} $1; false", [:output("l")])])
    for _ in 0..2 { project.check_fails("make -s", "l] Error 1") }
    project.check("cat log; rm log; make -s clean; ls -A", "ran\nran\nMakefile\n")
  }
}

// The command writes its output and fails, and it begins as some of the makefile's own lines do.
fn failed_touch(project: Project) {
  _ = project.generate([
    Step { name: "touch", command: [:word("touch"), :output("a"), :word("missing/b")] },
  ])
  _ = project.run("make -i")
  project.check_fails("make", "touch a missing/b\n")
  project.check("mkdir missing; make; make -q", "touch a missing/b\n")
}

// A flag's name can't be made by adding to these. Each still has a flag of its own.
fn longest_names(project: Project) {
  long = "x".repeat(254)
  link = `ln -s nowhere "$2"; test -s "$1"`
  _ = project.generate(["a", "b"].map(stem => script(link, [:input(stem), :output(long + stem)])))
  project.check_fails("touch a; echo 1 > b; make -sk", "a] Error 1")
  project.check_fails("make -q {long}b; make -s", "a] Error 1")
  project.check("make -s clean; ls -A", "Makefile\na\nb\n")
}

fn source_named_like_flag(project: Project) {
  _ = project.generate([copy_step(".a.unfinished", "a")])
  project.check("echo 1 > .a.unfinished; make -s; make -q; cat a", "1\n")
  project.check("make -s clean; cat .a.unfinished", "1\n")
}

// Removing the flag changes the folder, which mustn't make the step due again.
fn step_reads_its_folder(project: Project) {
  list = script(`ls "$1" > "$2"`, [:input(project.absolute("out")), :output("out/list")])
  for step in [copy list, Step { ..list, command: list.command + [:stdout("out/log")] }] {
    _ = project.generate([copy step])
    project.check("mkdir -p out; for _ in $(seq 20); do rm -f out/*; make -s; make -q; done", "")
  }
}

// Make restarts whenever its makefile is written, which with -i a failure doesn't prevent.
fn failed_makefile(project: Project) {
  _ = project.generate([script(`cp "$1" "$2"; false`, [:input("saved"), :output("Makefile")])])
  project.age()
  project.check("cp Makefile saved; timeout 60 make -si", "")
  project.check_fails("make -s", "Makefile] Error 1")
}

fn failed_commands(project: Project) {
  write =
    `for out; do echo half > "$out"; done; test ! -e broken; for out; do echo whole > "$out"; done`
  _ = project.generate([
    script(write, [:output("one")]),
    script(write, [:output("a"), :output("b")]),
  ])

  // The second round starts from a marker that's up to date.
  for prepare in ["true", "rm one b"] {
    if project.attempt("{prepare}; touch broken; make -k").code != 2 { panic("make should fail") }
    project.check("rm broken; make -s; cat one a b", "whole\nwhole\nwhole\n")
  }
}
