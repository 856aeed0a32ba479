// However and whenever a build stops, the next make has to give what an undisturbed one would, and
// cleaning has to leave only the sources.

import makerules { Argument, Step }
import tasks
import ./support/project {
  Project, Shape, changing_nothing, list_files, script, shapes, with_project,
}
import ./support/stopping { Ending }

// Shell lines that leave something unfinished at the output $2.
const leftovers: List<Text> = [
  "echo half > $2",
  "echo half > $2; touch -t 209901010000 $2",
  "ln -s nowhere $2",
  "ln -s . $2",
]

// Shell lines that give the output $2 the contents of the source $1.
const writers: List<Text> = ["echo half > $2; cp $1 $2", "ln $1 $2"]

// It stands in for a program, and kills the whole build on the call whose number is $FATAL_CALL.
const killer = [
  `#!/bin/sh`,
  `read calls < ../calls; echo $((calls + 1)) > ../calls`,
  `test $calls != $FATAL_CALL || kill -KILL 0`,
  `PATH=${PATH#*:}; exec "${0##*/}" "$@"`,
].join("\n")

fn main() {
  _ = tasks.map(shapes, 4, shape => {
    for leftover in leftovers {
      for ending in Ending.all {
        with_project(project => stop_in_command(project, shape, leftover, ending))
      }
    }

    for writer in writers {
      with_project(project => kill_at_each_call(project, shape, writer))
    }

    lister = "echo half > $2; echo half a li > $3; cp $1 $2; echo $2: $1 > $3"
    with_project(project => kill_at_each_call(project, shape, lister, has_list: true))
  })
}

fn stop_in_command(top: Project, shape: Shape, leftover: Str, ending: Ending) {
  command = "if test -n \"$STOP\"; then {leftover}; {ending.command}; fi; cp $1 $2"
  set_up(top, shape, command)
  if not is_stopped(top, "STOP=yes {ending.make}") and not ending.make.contains("-i") {
    panic("make should fail when its command is {ending}")
  }

  check_recovery(top, "{leftover}, {ending}, {shape}")
}

fn kill_at_each_call(top: Project, shape: Shape, writer: Str, has_list: Bool = false) {
  set_up(top, shape, writer, has_list)
  _ = top.run("mkdir killers; cd killers; printf %s '{killer}' > killer; chmod +x killer")
  _ = top.run("for name in awk cp find mkdir mv rm touch; do ln -s killer killers/$name; done")
  var call = 0
  while is_stopped(top, "FATAL_CALL={call} PATH=\"$PWD/../killers:$PATH\" make") {
    check_recovery(top, "{writer}, call {call}, {shape}")
    call += 1
  }

  if call < 4 { panic("the build only made {call} calls") }
}

fn steps_for(stem: Str, shape: Shape, command: Str, has_list: Bool) -> List<Step> {
  var files: List<Argument> = [:input("{stem}.in"), :output("out/{stem}")]
  if has_list { files.push(:dependency_list("out/{stem}.d")) }
  if shape.has_marker { files.push(:stdout("logs/{stem}")) }
  [script(command, files), script("cp $1 $2", [:input("out/{stem}"), :output("{stem}.result")])]
}

// Leaves a build whose sources have since been edited in start/, and what make does to it in
// whole/.
fn set_up(top: Project, shape: Shape, command: Str, has_list: Bool = false) {
  stems: List<Text> = if shape.is_pattern { ["a", "b"] } else { ["a"] }
  text = top.generate(stems.flat_map(stem => steps_for(stem, shape, command, has_list)))
  if text.contains("%.in") != shape.is_pattern { panic("the rules don't have {shape}") }

  _ = top.run("mkdir start; mv Makefile start; cd start; echo old | tee a.in b.in; make")
  top.age()
  _ = top.run("cd start; echo new | tee a.in b.in; touch -t 201001010000 a.in b.in ../then")
  _ = top.run("cp -a start whole; cd whole; make; grep new a.result")
}

// Runs make in work/, which is a new copy of start/.
fn is_stopped(top: Project, make: Str) -> Bool {
  _ = top.run("rm -rf work cleaned; cp -a start work; echo 0 > calls")
  top.attempt("cd work; setsid -w env {make} || exit 1").code != 0
}

// The label is a shell comment, which shows if a check fails.
fn check_recovery(top: Project, label: Str) {
  // Asking changes nothing, and only a build that's whole is called up to date.
  ask = "if make -q 2>/dev/null; then diff -r . ../whole; else test $? = 1; fi"
  top.check("cd work; {changing_nothing("make -n > ../log 2>&1; {ask}")} # {label}", "")

  clean = "cp -a work cleaned; cd cleaned; make -s clean"
  top.check("{clean}; {list_files} # {label}", ".\n./Makefile\n./a.in\n./b.in\n")

  finish = "cd work; make > ../log 2>&1; make -q"
  top.check("{finish}; diff -r . ../whole; find *.in -newer ../then # {label}", "")
}
