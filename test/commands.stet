// A command has to run as if make had started it, though a shell traps its failure.

import makerules { Argument, Step }
import ./support/project { Project, list_files, script, with_project }

fn main() {
  with_project(input_and_environment)
  with_project(exit_code)
  with_project(missing_program_and_crash)
  with_project(programs)
  with_project(terminated_make)
  with_project(interrupted_make)
  with_project(long_commands)
}

fn input_and_environment(project: Project) {
  _ = project.generate([script(`cat; echo $file $flag $name $target; touch $1`, [:output("a")])])
  project.check("echo typed | file=1 flag=2 name=3 target=4 make -s", "typed\n1 2 3 4\n")

  _ = project.generate([script("touch $1", [:output("b")])])
  project.check("make -s <&-; make -q", "")
}

fn exit_code(project: Project) {
  _ = project.generate([script("exit 7", [:output("a")])])
  project.check_fails("make -s", "a] Error 7")
}

fn missing_program_and_crash(project: Project) {
  missing = Step { name: "missing", command: [:word("no-such-tool"), :output("o")] }
  crash = script("echo half > o; kill -SEGV $$", [:hidden_output("o")])
  for (step, error) in [(missing, "o] Error 127"), (crash, "o] Error 139")] {
    _ = project.generate([copy step])
    for _ in 0..2 { project.check_fails("ulimit -c 0; make", error) }
    project.check("make -s clean; {list_files}", ".\n./Makefile\n")
  }
}

// The first is built into the shell, and bash's exec would take the second for an option.
fn programs(project: Project) {
  _ = project.generate([
    Step { name: "built in", command: [:word("umask"), :stdout("a")] },
    Step { name: "option", command: [:word("-x"), :output("b")] },
  ])

  _ = project.run("ln -s $(command -v touch) ./-x")
  for shell in ["/bin/sh", "$(command -v bash)"] {
    project.check("umask 027; PATH=$PWD:$PATH make -sB SHELL={shell}; cat a b", "0027\n")
  }
}

// The command says which signal it got, and takes a moment to stop.
fn set_up_traps(project: Project) {
  traps = `for name in INT TERM; do trap "sleep 0.1; echo $name; exit 1" $name; done`
  wait = "touch ready; for _ in $(seq 200); do sleep 0.05; done; echo finished"
  _ = project.generate([script("exec > log; {traps}; {wait}", [:hidden_output("a")])])
}

// Signals make once the command is ready.
fn stop_make(project: Project, start: Str, kill: Str) {
  _ = project.run("rm -f ready")
  project.signal_when(start, "test -e ready", kill)
}

fn terminated_make(project: Project) {
  set_up_traps(project)
  stop_make(project, "make", "kill -TERM $!")
  project.check("cat log", "TERM\n")
}

// A make that ignores Ctrl-C has commands that do too.
fn interrupted_make(project: Project) {
  set_up_traps(project)
  stop_make(project, "env --default-signal=INT make", "kill -INT -$!")
  project.check("cat log", "INT\n")
  stop_make(project, "make", "kill -INT -$!; kill -TERM $!")
  project.check("cat log", "TERM\n")
}

// The sizes are on each side of what a shell can be given. The two steps share a pattern.
fn long_commands(project: Project) {
  for count in [119, 121, 130, 132, 500] {
    words = List.filled(count, Argument.word("x".repeat(999)))
    _ = project.generate(
      ["a", "b"].map(file => script(`echo $# > $1`, [Argument.output(file)] + copy words))
    )
    project.check("make -sB; make -q; cat a b", "{count + 1}\n".repeat(2))
  }
}
