// Runs small builds through the real make, and then changes, deletes and breaks things.

import makerules { Argument, Step }
import ./support/project { Project, copy_step, list_files, script, with_project }

fn main() {
  with_project(several_outputs)
  with_project(failed_commands)
  with_project(unwritten_outputs)
  with_project(written_folders)
  with_project(folder_in_the_way)
  with_project(new_folder_in_the_way)
  with_project(moved_sources)
  with_project(old_dates)
  with_project(old_date_of_only_output)
  with_project(archive_with_folder)
  with_project(link_to_other_output)
  with_project(built_in_rules)
  with_project(generated_program)
  with_project(new_folders)
  with_project(cleaning)
  with_project(linked_outputs)
  with_project(hard_links)
  with_project(dates_of_links)
  with_project(outside_folders)
}

fn several_outputs(project: Project) {
  split = script(`echo run >> log; sleep 0.1; for out in "$2" "$3"; do cp "$1" "$out"; done`, [
    :input("source"),
    :output("a"),
    :output("b"),
  ])

  _ = project.generate([copy_step("a", "x"), copy_step("b", "y"), split])
  project.check("echo 1 > source; make -s -j8; make -q; cat log x y", "run\n1\n1\n")

  // Asking for one output mustn't hide the change from the other's consumer.
  project.age()
  project.check("rm log; echo 2 > source; make -s x; make -s -j8; cat log x y", "run\n2\n2\n")

  for lost in ["a", "b", "a b", "a.marker"] {
    project.age()
    project.check("rm log {lost}; make -s -j8; make -q; cat log a b", "run\n2\n2\n")
  }
}

fn failed_commands(project: Project) {
  write =
    `for out; do echo half > "$out"; done; test ! -e broken; for out; do echo whole > "$out"; done`
  _ = project.generate([
    script(write, [:output("one")]),
    script(write, [:output("a"), :output("b")]),
  ])

  // The second round starts from a marker that's up to date.
  for prepare in ["true", "rm one b"] {
    if project.attempt("{prepare}; touch broken; make -k").code != 2 { panic("make should fail") }
    project.check("rm broken; make -s; cat one a b", "whole\nwhole\nwhole\n")
  }
}

// Each step leaves out b, as after a typing mistake. The last two become a pattern rule.
fn unwritten_outputs(project: Project) {
  pair = Step { name: "pair", command: [:word("touch"), :output("a"), :hidden_output("b")] }
  only = Step { name: "only", command: [:word("true"), :input("source"), :output("b")] }
  similar = ["b", "c"].map(file => script("touch c", [:input("source"), :output(file)]))
  for steps in [[copy pair], [copy only], copy similar] {
    _ = project.generate(steps)

    // A second try can't succeed either, and nor can one that finds a b from an earlier build.
    for prepare in ["rm -f a b c; touch source", "true", "rm -f a; touch -t 200001010000 b"] {
      project.check_fails("{prepare}; make -s", "b: its step didn't write it\n")
    }
  }

  _ = project.generate([pair])
  project.check_fails("make -s a", "b: its step didn't write it\n")
}

fn copy_folder(hidden: [Argument]) -> Step {
  command: List<Argument> = [:word("cp"), :word("-r"), :input("src"), :output("site")]
  Step { name: "copy folder", command: command + hidden }
}

fn written_folders(project: Project) {
  _ = project.run("mkdir -p src/deep; touch src/deep/a Makefile")
  before = project.run(list_files)
  for folder_step in [copy_folder([]), copy_folder([:hidden_output("other")])] {
    _ = project.generate([copy_step("src/deep/a", "out/a"), copy folder_step])
    project.check_fails("make -s", "site: its step wrote a folder, not a file\n")
    project.check_fails("LC_ALL=C make -s", "'site': Is a directory\n")
    project.check_fails("make -s clean", "clean] Error")
    project.check("rm -r site; {list_files}", before)
  }

  // A link to a folder is a file, and what it leads to is left alone.
  _ = project.generate([script(`ln -s "$1" "$2"`, [:input("src"), :output("site")])])
  project.check("make -s; make -q; ls site; touch src/b; make -s; rm src/b", "deep\n")
  project.check("make -s clean; {list_files}", before)
}

// A folder that was there already may hold sources, so neither building nor cleaning removes it.
fn folder_in_the_way(project: Project) {
  _ = project.generate([copy_step("src/a", "out/a"), copy_folder([]), copy_step("src/a", "z/a")])
  _ = project.run("mkdir src site; touch src/a site/mine")
  before = project.run(list_files)
  project.age()
  project.check_fails("touch src; make -sk", "site] Error")
  project.check("ls out z", "out:\na\n\nz:\na\n")
  project.check_fails("make -s clean", "clean] Error")
  project.check(list_files, before)

  // With -i, make runs the command anyway.
  for flags in ["-i", "-s -j2 --ignore-errors"] {
    project.age()
    project.check("touch src; make {flags} > log 2>&1; ls site", "mine\nsrc\n")
  }

  project.age()
  project.check("touch src; MAKEFLAGS=i make > log 2>&1; ls site", "mine\nsrc\n")
}

fn new_folder_in_the_way(project: Project) {
  _ = project.generate([copy_step("source", "app")])
  project.check_fails("touch -t 200001010000 source; mkdir app; make -s", "app] Error")
}

// A folder that wasn't there before the command may still hold sources.
fn moved_sources(project: Project) {
  _ = project.generate([script(`mv "$1" "$2"`, [:input("drafts"), :output("site")])])
  project.check_fails("mkdir drafts; echo mine > drafts/a; make -s", "its step wrote a folder")
  project.check("cat site/a", "mine\n")
}

fn old_dates(project: Project) {
  unpack = script(`cp "$1" a; cp "$1" b; touch -t 199001010000 a b`, [
    :input("archive"),
    :hidden_output("a"),
    :hidden_output("b"),
  ])

  _ = project.generate([unpack, copy_step("b", "x")])
  project.check("echo 1 > archive; make -s; make -q; cat x", "1\n")
  project.age()
  project.check("echo 2 > archive; make -s; make -q; cat x", "2\n")
}

fn old_date_of_only_output(project: Project) {
  _ = project.generate([
    script(`cp "$1" "$2"; touch -t 199001010000 "./$2"`, [:input("archive"), :output("-")]),
    script(`cp ./- x`, [:hidden_input("-"), :hidden_output("x")]),
    script(`ln "$1" "$2"`, [:input("archive"), :output("hard")]),
  ])

  notice = "hard: making this hard link a copy, with a date of its own\n"
  project.check("echo 1 > archive; make -s; make -q; cat x", "{notice}1\n")
  project.age()

  // The hard link's source isn't touched.
  project.check(
    "echo 2 > archive; touch -t 201001010000 archive then; make -s; make -q; cat x; find archive -newer then",
    "{notice}2\n",
  )
}

// Tar gives the output's folder an old date too.
fn archive_with_folder(project: Project) {
  unpack = Step {
    name: "unpack",
    command: [:word("tar"), :word("xf"), :input("lib.tar"), :hidden_output("lib/a")],
  }

  _ = project.generate([unpack, copy_step("lib/a", "x")])
  pack = "touch -t 199001010000 in/lib in/lib/a; tar cf lib.tar -C in lib"
  for version in 1..=2 {
    project.wait_for_clock()
    _ = project.run("mkdir -p in/lib; echo {version} > in/lib/a; {pack}")
    project.check("make -s; cat x", "{version}\n")
    project.check("make -q", "")
  }
}

// A link has its file's date, so touching that late in the build would leave the reader behind.
fn link_to_other_output(project: Project) {
  library = script(`touch "$1"; ln -s a.so.1 "$2"; touch "$3"; sleep 0.05`, [
    :output("a.h"),
    :output("lib/a.so"),
    :output("lib/a.so.1"),
  ])

  app = script(`echo link; cp "$1" "$2"; sleep 0.05`, [:input("lib/a.so"), :output("app")])
  _ = project.generate([app, library])
  project.check("make -s; make -s", "link\n")
}

// Make has a rule of its own that would replace the source `tool` with a copy of tool.sh.
fn built_in_rules(project: Project) {
  inner = Step {
    name: "inner make",
    command: [:word("make"), :word("-sf/dev/null"), :output("other")],
  }

  _ = project.generate([copy_step("tool", "x"), inner])
  _ = project.run("echo mine > tool; echo inner > other.sh")
  project.age()
  project.check("echo theirs > tool.sh; make > log; cat tool x other", "mine\nmine\ninner\n")
}

fn generated_program(project: Project) {
  use = Step { name: "use", command: [:input("./tool"), :stdin("text"), :stdout("loud")] }
  make_tool = script(`printf '#!/bin/sh\ntr a-z A-Z' > "$1"; chmod +x "$1"`, [:output("tool")])
  _ = project.generate([use, make_tool])
  project.check("echo hi > text; make -s; cat loud", "HI\n")
}

fn new_folders(project: Project) {
  _ = project.generate([copy_step("source", "all/deep/a"), copy_step("all/deep/a", "all/b")])
  project.check("echo 1 > source; make -s -j8; cat all/b", "1\n")

  // A new file in a folder doesn't make the outputs there stale.
  project.age()
  project.check("touch all/other all/deep/other; make -q; rm -r all; make -s; cat all/b", "1\n")
}

fn cleaning(project: Project) {
  pair =
    script(`touch "$1" "$2"`, [:output("clean/deep/a"), :output("src/b"), :hidden_input("src/in")])
  _ = project.generate([pair, copy_step("src/b", "out/c")])
  _ = project.run("mkdir src; touch src/in; make -s clean; make -s; touch out/mine")
  project.check(
    "make -s clean; {list_files}",
    ".\n./Makefile\n./out\n./out/mine\n./src\n./src/in\n",
  )
  project.check("make -s; make -s clean all; make -q; ls clean/deep", "a\na.marker\n")
}

// If a source were touched through its link, it would be newer than the marker after every build.
fn linked_outputs(project: Project) {
  link = script(`ln -s "$1" a; ln -s "$1" b`, [
    :input("source"),
    :hidden_output("a"),
    :hidden_output("b"),
  ])
  _ = project.generate([link, copy_step("b", "x")])
  _ = project.run("echo 1 > source; touch then")
  project.age()
  project.check("make -s; make -q; cat x; find source -newer then", "1\n")
}

// Touching a hard link would touch its source too.
fn hard_links(project: Project) {
  link = script(`ln "$1" "$2"; ln "$1" "$3"`, [:input("source"), :output("a"), :output("b")])
  _ = project.generate([link])
  _ = project.run("echo 1 > source; chmod +x source; touch then")
  project.age()
  _ = project.run("make -s")
  project.check("find source -newer then; make -q; test -x a; cat a b", "1\n1\n")
  project.check("make -s clean; ls -A", "Makefile\nsource\nthen\n")
}

// A link is up to date once it's made, even if it leads to an older file or to none.
fn dates_of_links(project: Project) {
  _ = project.generate([
    script("ln -s old a", [:input("old"), :input("new"), :hidden_output("a")]),
    script("ln -s nowhere b", [:input("new"), :hidden_output("b")]),
    script("ln -s old c; ln -s nowhere d", [:hidden_output("c"), :hidden_output("d")]),
  ])

  _ = project.run("echo 1 > old; touch -t 199001010000 old; touch new")
  project.check("make -s; make -q; cat a c; readlink b d", "1\n1\nnowhere\nnowhere\n")
  project.age()
  project.check("touch new; rm c; make -s; make -q; cat a c", "1\n1\n")
}

fn outside_folders(project: Project) {
  here = project.run("mkdir work; echo 1 > a.in; echo 2 > b.in; pwd").trim() + "/absolute"
  _ = project.generate([
    copy_step("../a.in", "../up/a"),
    copy_step("../b.in", "../up/b"),
    copy_step("../up/a", "{here}/a.x"),
    copy_step("../up/b", "{here}/b.x"),
  ])

  project.check("(cd work; make -sf ../Makefile); cat absolute/a.x absolute/b.x", "1\n2\n")
  project.check("(cd work; make -sf ../Makefile clean); find absolute up", "absolute\nup\n")
}
