// Make has to create the folders that outputs go in. But however a folder comes to be at an
// output's path, make must never take it for the output, and must never remove a source that's in
// it.

import makerules { Argument, Step }
import ./support/project { Project, copy_step, list_files, script, with_project }

// `prepare` runs before make. `command` is the step's, and its output is $1.
table Origin    | prepare: Str               | command: Str {
  was_there     | "mv mine a"                | "touch $1"
  replaced_file | "make -s; rm a; mv mine a" | "touch $1"
  written       | "true"                     | "mkdir $1"
  moved_there   | "true"                     | "mv mine $1"
  left_by_error | "true"                     | "mkdir $1; false"
  left_by_kill  | "true"                     | "mkdir $1; kill -9 $$"
}

const ways_to_make: List<Text> = [
  "make",
  "make -Bk -j2",
  "make -i",
  "make -i MAKEFLAGS=",
  "echo .IGNORE: a >> Makefile; make",
]

fn main() {
  with_project(new_folders)
  with_project(outside_folders)
  with_project(written_folders)
  with_project(folder_in_the_way)
  with_project(new_folder_in_the_way)
  with_project(moved_sources)
  for origin in Origin.all {
    for steps in shapes(origin) {
      with_project(project => check_is_refused(project, origin, steps))
      for make in ways_to_make {
        with_project(project => check_source_survives(project, origin, steps, make))
      }
    }
  }
}

// The output `a` in a plain rule, in a pattern, and first or last of several.
fn shapes(origin: Origin) -> List<List<Step>> {
  output = Argument.output("a")
  [
    [script(origin.command, [output])],
    [script(origin.command, [output]), script(origin.command, [:output("b")])],
    [script(origin.command, [output, :stdout("log")])],
    [script(origin.command, [:stdout("log"), output])],
  ]
}

fn set_up(project: Project, origin: Origin, steps: [Step]) {
  _ = project.generate(steps)
  _ = project.run("mkdir mine; echo precious > mine/source; {origin.prepare}")
}

// The second try finds what the first left, with dates that all look right.
fn check_is_refused(project: Project, origin: Origin, steps: [Step]) {
  set_up(project, origin, steps)
  project.check_fails("make -s a", "***")
  project.age()
  project.check_fails("make -s a", "] Error 1")
}

fn check_source_survives(project: Project, origin: Origin, steps: [Step], make: Str) {
  set_up(project, origin, steps)
  for goal in ["a", "a", "clean"] {
    _ = project.attempt("{make} {goal}")
    project.check("find . -name source -exec cat \{} +", "precious\n")
  }
}

fn new_folders(project: Project) {
  _ = project.generate([copy_step("source", "all/deep/a"), copy_step("all/deep/a", "all/b")])
  project.check("echo 1 > source; make -s -j8; cat all/b", "1\n")

  // A new file in a folder doesn't make the outputs there stale.
  project.age()
  project.check("touch all/other all/deep/other; make -q; rm -r all; make -s; cat all/b", "1\n")
}

fn outside_folders(project: Project) {
  here = project.run("mkdir work; echo 1 > a.in; echo 2 > b.in; pwd").trim() + "/absolute"
  _ = project.generate([
    copy_step("../a.in", "../up/a"),
    copy_step("../b.in", "../up/b"),
    copy_step("../up/a", "{here}/a.x"),
    copy_step("../up/b", "{here}/b.x"),
  ])

  project.check("(cd work; make -sf ../Makefile); cat absolute/a.x absolute/b.x", "1\n2\n")
  project.check("(cd work; make -sf ../Makefile clean); find absolute up", "absolute\nup\n")
}

fn copy_folder(hidden: [Argument]) -> Step {
  command: List<Argument> = [:word("cp"), :word("-r"), :input("src"), :output("site")]
  Step { name: "copy folder", command: command + hidden }
}

fn written_folders(project: Project) {
  _ = project.run("mkdir -p src/deep; touch src/deep/a Makefile")
  before = project.run(list_files)
  for folder_step in [copy_folder([]), copy_folder([:hidden_output("other")])] {
    _ = project.generate([copy_step("src/deep/a", "out/a"), copy folder_step])
    project.check_fails("make -s", "site: its step wrote a folder, not a file\n")
    project.check_fails("LC_ALL=C make -s", "'site': Is a directory\n")
    project.check_fails("make -s clean", "clean] Error")
    project.check("rm -r site; {list_files}", before)
  }

  // A link to a folder is a file, and what it leads to is left alone.
  _ = project.generate([script(`ln -s "$1" "$2"`, [:input("src"), :output("site")])])
  project.check("make -s; make -q; ls site; touch src/b; make -s; rm src/b", "deep\n")
  project.check("make -s clean; {list_files}", before)
}

// A folder that was there already may hold sources, so neither building nor cleaning removes it.
fn folder_in_the_way(project: Project) {
  _ = project.generate([copy_step("src/a", "out/a"), copy_folder([]), copy_step("src/a", "z/a")])
  _ = project.run("mkdir src site; touch src/a site/mine")
  before = project.run(list_files)
  project.age()
  project.check_fails("touch src; make -sk", "site] Error")
  project.check("ls out z", "out:\na\n\nz:\na\n")
  project.check_fails("make -s clean", "clean] Error")
  project.check(list_files, before)

  // With -i, make runs the command anyway.
  for flags in ["-i", "-s -j2 --ignore-errors"] {
    project.age()
    project.check("touch src; make {flags} > log 2>&1; ls site", "mine\nsrc\n")
  }

  project.age()
  project.check("touch src; MAKEFLAGS=i make > log 2>&1; ls site", "mine\nsrc\n")
}

fn new_folder_in_the_way(project: Project) {
  _ = project.generate([copy_step("source", "app")])
  project.check_fails("touch -t 200001010000 source; mkdir app; make -s", "app] Error")
}

// A folder that wasn't there before the command may still hold sources.
fn moved_sources(project: Project) {
  _ = project.generate([script(`mv "$1" "$2"`, [:input("drafts"), :output("site")])])
  project.check_fails("mkdir drafts; echo mine > drafts/a; make -s", "its step wrote a folder")
  project.check("cat site/a", "mine\n")
}
