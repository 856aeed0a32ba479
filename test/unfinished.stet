// A step that began and didn't succeed has to run again, whatever it left.

import ./support/project { Project, copy_step, list_files, script, with_project }

fn main() {
  with_project(killed_step)
  with_project(killed_pattern)
  with_project(failed_links)
}

// Writes a line to $2, waits if the file `hold` is there, and then appends $1.
const waiting_copy = `echo first > "$2"; if test -e hold; then sleep 60; fi; cat "$1" >> "$2"`

fn killed_step(project: Project) {
  _ = project.generate([
    script(`echo one >> log; cp "$1" "$2"`, [:input("s"), :output("out/a")]),
    script("echo two >> log; {waiting_copy}", [:input("out/a"), :output("out/b")]),
    script(`echo three >> log; cp "$1" "$2"`, [:input("out/b"), :output("c")]),
  ])

  _ = project.run("echo second > s; touch hold")
  project.kill_when("make", "test -s out/b")
  project.check("rm hold log; make -q out/b || echo $?", "1\n")
  project.check("make -s; cat log c; ls -A out; make -q", "two\nthree\nfirst\nsecond\na\nb\n")
}

fn killed_pattern(project: Project) {
  text = project.generate(["a", "b"].map(stem => script(waiting_copy, [
    :input("{stem}.in"),
    :output("out/{stem}.txt"),
  ])))

  if not text.contains("out/%.txt: %.in") { panic("the steps should share a pattern rule") }
  for (next, expected) in [
    ("make -n > /dev/null; make -s; cat out/a.txt out/b.txt", "first\nnew\nfirst\nnew\n"),
    ("make -s clean; {list_files}", ".\n./Makefile\n./a.in\n./b.in\n"),
  ] {
    _ = project.run("echo old | tee a.in b.in; make -B")
    project.age()
    _ = project.run("echo new | tee a.in b.in; touch hold")
    project.kill_when("make -j2", `test "$(cat out/a.txt out/b.txt | tr -d '\n')" = firstfirst`)
    project.check("rm hold; {next}", expected)
  }
}

fn failed_links(project: Project) {
  for place in ["nowhere", "."] {
    _ = project.generate([script("echo ran >> log; ln -s {place} $1; false", [:output("l")])])
    for _ in 0..2 { project.check_fails("make -s", "l] Error 1") }
    project.check("cat log; rm log; make -s clean; ls -A", "ran\nran\nMakefile\n")
  }
}
