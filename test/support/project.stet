// A temporary folder in which the scripts run the real make.

import exec
import io
import makerules { Argument, Options, Step }

pub type Project { folder: Path }

pub data Outcome { code: Int, printed: Text }

// The kinds of rule that a step can get.
pub data Shape { has_marker: Bool, is_pattern: Bool }

pub const shapes = [false, true].flat_map(has_marker => [false, true].map(is_pattern => Shape {
  has_marker,
  is_pattern,
}))

pub const list_files = "find . | LC_ALL=C sort"

// A shell line that prints what would show any change to some files, given as find's operands.
pub fn snapshot(files: Str = ".") -> Text { "find {files} " + `-printf '%p %i %s %T@ %C@\n'` }

// Wraps a shell line so that it fails if anything in the current folder changes.
pub fn changing_nothing(line: Str) -> Text {
  "was=\"$({snapshot()})\"; {line}; test \"$was\" = \"$({snapshot()})\""
}

pub fn with_project<E>(work: fn(Project) fails E | io.Error) {
  io.with_temp_folder(folder => work(Project { folder }))
}

pub fn Project.absolute(self, path: Str) -> Text { "{@folder.display()}/{path}" }

pub fn Project.write(self, path: Str, text: Str) {
  file = @folder.inside(path) else panic("{path} is outside the project")
  io.save(file, text, durable: false)
}

// Writes the makefile for some steps, and returns its text.
pub fn Project.generate(self, steps: [Step], options: Options = Options {}) -> Text {
  text = makerules.plan(steps, options).text()
  @write("Makefile", text)
  text
}

pub fn Project.attempt(self, line: Str) -> Outcome {
  runner = `exec 2>&1; cd "$1"; eval "$2"`
  result = exec.run(exec.any_command(["/bin/sh", "-ec", runner, "sh", @folder.display(), line]))
  Outcome { code: result.code(), printed: result.unchecked_output.utf8_lossy() }
}

// Runs a shell line that has to succeed, and returns what it printed.
pub fn Project.run(self, line: Str) -> Text {
  outcome = @attempt(line)
  if outcome.code != 0 {
    panic("{line} exited with {outcome.code}: {outcome.printed}")
  }

  outcome.printed
}

pub fn Project.check(self, line: Str, expected: Str) {
  printed = @run(line)
  if printed != expected { panic("{line} printed {printed} and not {expected}") }
}

// Runs a shell line that has to end with make's failure, and to print this text among the rest.
pub fn Project.check_fails(self, line: Str, expected: Str) {
  outcome = @attempt(line)
  if outcome.code != 2 or not outcome.printed.contains(expected) {
    panic("{line} exited with {outcome.code} and printed {outcome.printed}, not {expected}")
  }
}

// Runs a shell line that has to print nothing, and to call the program fewer times than the limit.
pub fn Project.check_few_calls(self, line: Str, program: Str, limit: Int) {
  _ = @run("mkdir spy")
  @write(
    "spy/{program}",
    "#!/bin/sh\n" + `echo >> spy/calls; PATH=${PATH#*:}; exec ` + program + ` "$@"`,
  )
  @check("chmod +x spy/{program}; PATH=spy:$PATH {line}; test $(wc -l < spy/calls) -lt {limit}", "")
}

// Starts make in a process group of its own, and runs `kill` once a shell condition holds. There $!
// is make's process.
pub fn Project.signal_when(self, make: Str, condition: Str, kill: Str) {
  wait = "for _ in $(seq 3000); do if {condition}; then break; fi; sleep 0.01; done"
  _ = @run("setsid {make} & {wait}; {kill}; wait; {condition}")
}

// Starts make, and gives it and its commands SIGKILL once a shell condition holds.
pub fn Project.kill_when(self, make: Str, condition: Str) {
  @signal_when(make, condition, "kill -KILL -$!")
}

// Makes every file older, so that a change is newer however coarse the file system's clock is.
pub fn Project.age(self) { _ = @run("find . -exec touch -h -t 200001010000 \{} +") }

// Waits until a change would be newer than the files so far, and leaves their dates as they are.
pub fn Project.wait_for_clock(self) {
  _ = @run("touch .then; until touch .now; test .now -nt .then; do sleep 0.01; done; rm .then .now")
}

// A step that runs a shell script, whose $1, $2 and so on are the arguments.
pub fn script(text: Str, arguments: [Argument]) -> Step {
  start: List<Argument> = [:word("sh"), :word("-ec"), :word(text), :word("sh")]
  Step { name: text, command: start + arguments }
}

pub fn copy_step(from: Str, to: Str) -> Step {
  Step { name: "copy", command: [:word("cp"), :input(from), :output(to)] }
}
