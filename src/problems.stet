// The reasons why a list of steps can't become a build file.

import ./paths

// A step's position in the caller's list, and its name, which needn't be unique.
pub data StepId { index: Size, name: Text }

StepId is Shown {
  fn text(self) -> Text { "step {@index} ({@name})" }
}

// A step in a cycle. It reads or awaits a file that the next step writes, or the first if it's the
// last.
pub data Link { step: StepId, needs: Text }

pub table Stream | title: Str {
  stdin          | "standard input"
  stdout         | "standard output"
}

pub type Problem =
  | no_program(step: StepId)
  | program_needs_folder(step: StepId, path: Text)
  | no_output(step: StepId)
  | bad_word(step: StepId, word: Text)
  | bad_path(step: StepId, path: Text, flaw: paths.Flaw)
  | redirected_twice(step: StepId, stream: Stream)
  | two_lists(step: StepId)
  | awaits_without_list(step: StepId)
  | two_producers(file: Text, first: StepId, second: StepId)
  | cycle(links: List<Link>)
  | file_is_folder(file: Text, inner: Text)
  | bad_target(name: Text, flaw: paths.Flaw)
  | target_is_taken(name: Text)
  | bad_extra_file(path: Text, flaw: paths.Flaw)
  | extra_file_is_source(file: Text, step: StepId)

pub Problem is Shown {
  fn text(self) -> Text {
    match self {
      :no_program(step) => "{step} has to begin with a program, as a word or an input"
      :program_needs_folder(step, path) =>
        "{step} would look for {path} on the PATH, so write ./{path} to run that file"
      :no_output(step) => "{step} has no output, so make couldn't tell when to run it"
      :bad_word(step, word) => "{step} has a line break or a NUL in the word \"{word}\""
      :bad_path(step, path, flaw) => "{step} can't use the path \"{path}\": {flaw.reason}"
      :redirected_twice(step, stream) => "{step} redirects {stream.title} more than once"
      :two_lists(step) => "{step} has more than one dependency list"
      :awaits_without_list(step) =>
        "{step} awaits a file, but has no dependency list to say whether it read it"
      :two_producers(file, first, second) => "{file} is written by both {first} and {second}"
      :cycle(links) => describe_cycle(links)
      :file_is_folder(file, inner) =>
        "{file} is given as a file, but it's a folder that holds {inner}, so name its files instead"
      :bad_target(name, flaw) => "a target can't be called \"{name}\": {flaw.reason}"
      :target_is_taken(name) =>
        "the target {name} is also a file or a target, so rename it in Options"
      :bad_extra_file(path, flaw) => "an extra file can't have the path \"{path}\": {flaw.reason}"
      :extra_file_is_source(file, step) =>
        "{file} can't be an extra file: it's a source of {step}, and cleaning never removes one"
    }
  }
}

fn describe_cycle(links: [Link]) -> Text {
  first = links.first() else return "cycle"
  waits = links.map(link => "{link.step} needs {link.needs} from ")
  "cycle: {waits.join("")}{first.step}"
}
