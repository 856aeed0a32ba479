// The ways in which a step can stop unfinished, and the forms that such a step can have.

import makerules { Argument, Step }
import ./project { Project, script }

// How the step's command ends, and the make that runs it.
pub table Ending  | command: Str    | make: Str {
  failed          | "exit 1"        | "make"
  failed_going_on | "exit 1"        | "make -k"
  ignored         | "exit 1"        | "make -i"
  ignored_alone   | "exit 1"        | "make -i MAKEFLAGS="
  killed_alone    | "kill -KILL $$" | "make -j2"
  killed_going_on | "kill -KILL $$" | "make -k -j2"
  terminated      | "kill -TERM 0"  | "make -j2"
  killed          | "kill -KILL 0"  | "make"
}

// The ways to have an output written. The last has a command that's too long for the shell.
pub type Form =
  | alone
  | first_of_two
  | last_of_many
  | with_list
  | in_pattern
  | absolute
  | among_odd_names
  | long_command

const odd_names: List<Text> = [
  "ch9.unfinished.md", "out/.a.unfinished", "out/.a.unfinished.copy", ".unfinished_/b",
]

// What the steps call the output, when make runs in the project's folder work/.
pub fn Form.path(self, top: Project, output: Str) -> Text {
  if self is :absolute { top.absolute("work/{output}") } else { "{output}" }
}

// The step that writes the file, and any others of the form. Each runs the shell script with its
// outputs as arguments, and a long command has its padding after those.
pub fn Form.steps(self, file: Str, text: Str) -> List<Step> {
  own = Argument.output(file)
  match self {
    :alone | :absolute => [script(text, [own])]
    :first_of_two => [script(text, [own, :output("out/log")])]
    :last_of_many => [script(text, List.filled_by(30, at => Argument.output("logs/{at}")) + [own])]
    :with_list => [script(text, [own, :dependency_list("out/list")])]
    :in_pattern => [script(text, [own]), script(text, [:output("out/b")])]
    :among_odd_names => [script(text, [own])] + odd_names.map(name => script(text, [:output(name)]))
    :long_command => [script(text, [own] + List.filled(200, Argument.word("x".repeat(1000))))]
  }
}
