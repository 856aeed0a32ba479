// Asking make what it would do mustn't run a step's command, whatever its words and paths are.

import makerules { Argument, Options, Step }
import shlex
import tasks
import ./support/odd_names
import ./support/project { Project, changing_nothing, copy_step, list_files, script, with_project }

// Make runs a line anyway if it begins with + or mentions the variable MAKE.
const mentions: List<Text> = ["$(MAKE)", `${MAKE}`, "$$(MAKE)", `$(MAKE)${MAKE}`, "+"]

fn main() {
  with_project(mentions_of_make)
  texts = (mentions + odd_names.texts()).filter(text => odd_names.is_accepted("{text}/{text}.x"))
  if not mentions.all(text => texts.has(text)) { panic("a mention was refused") }
  _ = tasks.map(texts, 4, text => with_project(project => check_nothing_runs(project, text)))
}

fn mentions_of_make(project: Project) {
  replace = Step {
    name: "replace",
    command: [:word("sed"), :word("s/@MAKE@/$(MAKE)/"), :input("in"), :stdout("out/o")],
  }

  _ = project.generate([replace, copy_step("in", `${MAKE}.txt`)])
  before = project.run("echo @MAKE@ > in; {list_files}")
  project.check(
    "make -n > log; grep -E '^(sed|cp) ' log | sort; rm log",
    `cp in '${MAKE}.txt'` + "\nsed 's/@MAKE@/$(MAKE)/' in > out/o\n",
  )
  project.check(list_files, before)
  project.check(`make -s; cat out/o '${MAKE}.txt'`, "$(MAKE)\n@MAKE@\n")
}

// The text is a program, a word, and a part of each kind of path, in each kind of rule.
fn steps_with(text: Str) -> List<Step> {
  run = `echo "$1" >> ran; shift; for file; do : > "./$file"; done`
  word = Argument.word(text)
  var steps: List<Step> = [
    Step { name: "program", command: [:word("{text}.tool"), :output("by_tool")] },
    script(run, [word, :output("{text}/{text}.x"), :hidden_input("in/{text}.x")]),
    script(run, [word, :dependency_list("{text}.d"), :output("{text}.o")]),
    script(run, [word, :output("{text}.link"), :hidden_input("{text}.o")]),
  ]

  for stem in ["one", "two"] { steps.push(script(run, [word, :output("{stem}.{text}.y")])) }
  steps.map(step => Step { ..step, command: step.command + [:hidden_input("source")] })
}

fn check_nothing_runs(project: Project, text: Str) {
  extra = "logs/{text}.x"
  _ = project.generate(steps_with(text), Options { extra_files: [extra] })
  _ = project.run("mkdir in logs; touch source {shlex.quote("in/{text}.x")} {shlex.quote(extra)}")
  project.write("{text}.tool", "#!/bin/sh\necho tool >> ran; touch $1")
  make = `PATH="$PWD:$PATH" make`
  ask = changing_nothing("{make} -nB all clean > /dev/null; {make} -qB || test $? = 1")
    + " # {text}"
  _ = project.run("chmod +x -- {shlex.quote("{text}.tool")}; {ask}")

  // A real build gets the text as it is.
  project.check("{make} -s; grep -vx tool ran; rm ran", "{text}\n".repeat(5))
  _ = project.run(ask)
  _ = project.run(
    "{make} -t -W source; {make} -t clean; test ! -e ran; test -e {shlex.quote(extra)}"
  )
}
