// Steps as the caller describes them, and the checks that need only one step.

import shlex
import ./paths
import ./problems { Problem, StepId, Stream }

// A part of a command. The program gets each word and path exactly as it's written here, and
// nothing in it is expanded by make or the shell.
pub type Argument =
  | word(Text)
  | input(Text)
  | output(Text)
  // One word that ends with a path, such as --out=gen/a.c.
  | joined_input(prefix: Text, path: Text)
  | joined_output(prefix: Text, path: Text)
  // The shell's < and >.
  | stdin(Text)
  | stdout(Text)
  // A file that the program uses without being told its name, such as a header.
  | hidden_input(Text)
  | hidden_output(Text)
  // An output in which the program lists the files that it read, as cc -MMD does.
  | dependency_list(Text)
  | joined_dependency_list(prefix: Text, path: Text)
  | hidden_dependency_list(Text)
  // A file that the program may read, such as a generated header. It's made before the step runs,
  // and the step's dependency list says whether a change to it matters.
  | awaited(Text)

// The name is only used in messages. The command begins with its program.
pub data Step { name: Text, command: List<Argument> }

// A step that has been checked. Its files have their canonical names, and its words are quoted for
// the shell.
pub data Job {
  id: StepId,
  inputs: List<Text>,
  outputs: List<Text>,
  words: List<Text>,
  dependency_list: Text? = none,
  // None of these is among the inputs.
  awaited: List<Text> = [],
}

// A list is checked between its step's marker and its outputs, so it needs one even if it's alone.
pub fn Job.has_marker(self) -> Bool { @outputs.size != 1 or @dependency_list is not none }

// The files that have to be there before the job runs.
pub fn Job.needed_files(self) -> List<Text> {
  claim every file: Text { result.has(file) == @needs(file) }

  @inputs + @awaited
}

pub spec fn Job.needs(self, file: Text) -> Bool { @inputs.has(file) or @awaited.has(file) }

pub fn Argument.input_path(self) -> Str? {
  match self {
    :input(path) | :joined_input(_, path) | :stdin(path) | :hidden_input(path) => path
    :word(_) | :output(_) | :joined_output(_, _) | :stdout(_) | :hidden_output(_) => none
    :dependency_list(_)
      | :joined_dependency_list(_, _)
      | :hidden_dependency_list(_)
      | :awaited(_) => none
  }
}

pub fn Argument.output_path(self) -> Str? {
  match self {
    :output(path) | :joined_output(_, path) | :stdout(path) | :hidden_output(path) => path
    :dependency_list(path) | :joined_dependency_list(_, path) | :hidden_dependency_list(path) =>
      path
    :word(_) | :input(_) | :joined_input(_, _) | :stdin(_) | :hidden_input(_) | :awaited(_) => none
  }
}

fn Argument.list_path(self) -> Str? {
  match self {
    :dependency_list(path) | :joined_dependency_list(_, path) | :hidden_dependency_list(path) =>
      path
    else => none
  }
}

fn Argument.stream(self) -> Stream? {
  match self {
    :stdin(_) => :stdin
    :stdout(_) => :stdout
    else => none
  }
}

// Whether `file` is the canonical name of `path`.
pub spec fn is_named(path: Str, file: Text) -> Bool {
  opaque
  paths.canonical(path) returns name and name == file
}

// These follow the README's table. They mustn't call input_path or its like, or a slip there would
// change the claims along with the code.
spec fn Argument.reads(self, file: Text) -> Bool {
  match self {
    :input(path) | :joined_input(_, path) => is_named(path, file)
    :stdin(path) | :hidden_input(path) => is_named(path, file)
    :word(_) | :output(_) | :joined_output(_, _) | :stdout(_) | :hidden_output(_) => false
    :dependency_list(_)
      | :joined_dependency_list(_, _)
      | :hidden_dependency_list(_)
      | :awaited(_) => false
  }
}

spec fn Argument.writes(self, file: Text) -> Bool {
  match self {
    :output(path) | :joined_output(_, path) => is_named(path, file)
    :stdout(path) | :hidden_output(path) => is_named(path, file)
    :dependency_list(path) | :joined_dependency_list(_, path) | :hidden_dependency_list(path) =>
      is_named(path, file)
    :word(_) | :input(_) | :joined_input(_, _) | :stdin(_) | :hidden_input(_) | :awaited(_) => false
  }
}

spec fn Argument.lists_in(self, file: Text) -> Bool {
  match self {
    :dependency_list(path) | :joined_dependency_list(_, path) | :hidden_dependency_list(path) =>
      is_named(path, file)
    else => false
  }
}

spec fn reads_among(command: [Argument], file: Text) -> Bool {
  any argument in command { argument.reads(file) }
}

spec fn writes_among(command: [Argument], file: Text) -> Bool {
  any argument in command { argument.writes(file) }
}

spec fn lists_among(command: [Argument], file: Text) -> Bool {
  any argument in command { argument.lists_in(file) }
}

spec fn awaits_among(command: [Argument], file: Text) -> Bool {
  any argument in command { argument is :awaited(path) and is_named(path, file) }
}

spec fn has_two_lists(command: [Argument]) -> Bool {
  any first: Text {
    any second: Text {
      first != second and lists_among(command, first) and lists_among(command, second)
    }
  }
}

pub spec fn awaits_without_list(command: [Argument]) -> Bool {
  (any file: Text { awaits_among(command, file) })
    and every file: Text { not lists_among(command, file) }
}

// Whether the step marks this file as its dependency list and no other, or marks none.
pub spec fn Step.lists_just_in(self, list: Text?) -> Bool {
  every file: Text { (list == file) == lists_among(@command, file) }
}

pub spec fn Step.reads(self, file: Text) -> Bool { reads_among(@command, file) }

// A file that's both awaited and an input is an input.
pub spec fn Step.awaits(self, file: Text) -> Bool {
  awaits_among(@command, file) and not @reads(file)
}

pub spec fn Step.needs(self, file: Text) -> Bool { @reads(file) or @awaits(file) }

pub spec fn Step.writes(self, file: Text) -> Bool { writes_among(@command, file) }

pub spec fn Step.writes_just(self, files: [Text]) -> Bool {
  every file: Text { files.has(file) == @writes(file) }
}

// The shell only obeys the last redirection of each stream.
pub spec fn Step.loses_a_redirection(self) -> Bool {
  redirects_twice(@command, :stdin) or redirects_twice(@command, :stdout)
}

spec fn redirects_twice(command: [Argument], stream: Stream) -> Bool {
  any at, later in command {
    later.redirects(stream) and any earlier in command[..at] { earlier.redirects(stream) }
  }
}

spec fn Argument.redirects(self, stream: Stream) -> Bool {
  match stream {
    :stdin => self is :stdin(_)
    :stdout => self is :stdout(_)
  }
}

pub spec fn Step.is_quoted_as(self, line: List<Text>) -> Bool { are_words_for(@command, line) }

// Whether the line is the program, and then the words of each other argument in turn.
spec fn are_words_for(command: [Argument], line: [Text]) -> Bool {
  decreases command.size

  last = command.last() else return false
  if command.size == 1 { return line.size == 1 and last.is_program(line[0]) }

  start = line.size - last.word_count()
  start >= 0
    and last.is_written_as(line[start..])
    and are_words_for(command[..command.size - 1], line[..start])
}

// A program may have quotes that another word wouldn't need, but a second pair would undo the
// first. Make would take a leading @, - or + for itself.
spec fn Argument.is_program(self, word: Text) -> Bool {
  (:word(program) | :input(program)) = self else return false
  quoted = shlex.quote(program)
  if word == quoted {
    word.get(0) is not some('@' | '-' | '+')
  } else {
    quoted.get(0) is not some('\'') and word.bytes == ['\''] + quoted.bytes + ['\'']
  }
}

spec fn Argument.word_count(self) -> Int {
  match self {
    :hidden_input(_) | :hidden_output(_) | :hidden_dependency_list(_) | :awaited(_) => 0
    :stdin(_) | :stdout(_) => 2
    else => 1
  }
}

spec fn Argument.is_written_as(self, words: [Text]) -> Bool {
  words.size == @word_count() and match self {
    :hidden_input(_) | :hidden_output(_) | :hidden_dependency_list(_) | :awaited(_) => true
    :stdin(path) => words[0] == "<" and words[1] == shlex.quote(path)
    :stdout(path) => words[0] == ">" and words[1] == shlex.quote(path)
    else => any word: Text { @spells(word) and words[0] == shlex.quote(word) }
  }
}

// The job has the step's name and command, and just the files that it mentions.
pub spec fn is_job_for(job: Job, step: Step) -> Bool {
  job.id.name == step.name
    and (every file: Text { job.inputs.has(file) == step.reads(file) })
    and step.writes_just(job.outputs)
    and step.lists_just_in(job.dependency_list)
    and (every file: Text { job.awaited.has(file) == step.awaits(file) })
    and not awaits_without_list(step.command)
    and job.outputs.size > 0
    and job.outputs.all_distinct(file => file)
    and step.is_quoted_as(job.words)
    and not step.loses_a_redirection()
}

// Whether the argument puts this word on the command line.
spec fn Argument.spells(self, word: Text) -> Bool {
  match self {
    :word(text) | :input(text) | :output(text) | :stdin(text) | :stdout(text) => word == text
    :dependency_list(text) => word == text
    :joined_input(prefix, path)
      | :joined_output(prefix, path)
      | :joined_dependency_list(prefix, path) => word.bytes == prefix.bytes + path.bytes
    :hidden_input(_) | :hidden_output(_) | :hidden_dependency_list(_) | :awaited(_) => false
  }
}

spec fn Argument.has_flaw(self, path: Text, flaw: paths.Flaw) -> Bool {
  match self {
    :word(_) => false
    :input(own) | :joined_input(_, own) | :stdin(own) | :hidden_input(own) | :awaited(own) =>
      own == path and paths.is_refused(path, flaw)
    :output(own) | :joined_output(_, own) | :stdout(own) | :hidden_output(own) =>
      own == path and is_refused_output(path, flaw)
    :dependency_list(own) | :joined_dependency_list(_, own) | :hidden_dependency_list(own) =>
      own == path and is_refused_output(path, flaw)
  }
}

pub spec fn is_refused_output(path: Text, flaw: paths.Flaw) -> Bool {
  paths.is_refused(path, flaw)
    or (flaw is :is_device and paths.canonical(path) returns name and paths.is_device(name))
}

// Whether the problem is about this one command, and what it says is so.
spec fn is_fault_of(problem: Problem, command: [Argument], id: StepId) -> Bool {
  match problem {
    :no_program(step) => step == id and match command.first() {
      some(:word(program)) => program.is_empty()
      some(:input(_)) => false
      else => true
    }
    :program_needs_folder(step, path) => step == id
      and command.first() is some(:input(program))
      and program == path
      and not path.has('/')
    :no_output(step) => step == id and every file: Text { not writes_among(command, file) }
    :bad_word(step, word) => step == id
      and (word.has('\n') or word.has(0))
      and any argument in command { argument.spells(word) }
    :bad_path(step, path, flaw) => step == id
      and any argument in command { argument.has_flaw(path, flaw) }
    :redirected_twice(step, stream) => step == id and redirects_twice(command, stream)
    :two_lists(step) => step == id and has_two_lists(command)
    :awaits_without_list(step) => step == id and awaits_without_list(command)
    else => false
  }
}

pub spec fn is_fault_of_a_step(problem: Problem, steps: [Step]) -> Bool {
  any index, step in steps {
    is_fault_of(problem, step.command, StepId { index, name: step.name })
  }
}

pub spec fn is_used(file: Text, jobs: [Job]) -> Bool {
  any job in jobs { job.needs(file) or job.outputs.has(file) }
}

pub spec fn are_numbered(jobs: [Job]) -> Bool {
  every index, job in jobs { job.id.index == index }
}

pub spec fn are_jobs_for(jobs: [Job], steps: [Step]) -> Bool {
  jobs.size == steps.size
    and every index, job in jobs { is_job_for(job, steps[index]) and job.id.index == index }
}

pub fn jobs_for(steps: [Step]) -> List<Job> fails Problem {
  claim if succeeds { are_jobs_for(result, steps) }
  claim if fails problem { is_fault_of_a_step(problem, steps) }

  var jobs = List<Job>()
  for index, step in steps { jobs.push(Job.of(step, index)) }
  jobs
}

fn Job.of(step: Step, index: Size) -> Job fails Problem {
  claim if succeeds { is_job_for(result, step) and result.id.index == index }
  claim if fails problem {
    is_fault_of(problem, step.command, StepId { index, name: step.name })
  }

  id = StepId { index, name: step.name }
  var inputs = List<Text>(), outputs = Set<Text>()
  for at, argument in step.command {
    invariant every file: Text { inputs.has(file) == reads_among(step.command[..at], file) }
    invariant every file: Text { outputs.has(file) == writes_among(step.command[..at], file) }

    if argument.input_path() is some(path) { inputs.push(canonical_name(path, id)) }
    if argument.output_path() is some(path) {
      file = canonical_name(path, id)
      if paths.is_device(file) { fail :bad_path(id, path, :is_device) }
      outputs.add(file)
    }
  }

  words = shell_words(step.command, id)
  if outputs.is_empty() { fail :no_output(id) }
  if repeated_stream(step.command) is some(stream) { fail :redirected_twice(id, stream) }
  dependency_list = only_list(step.command, id)
  marked = marked_as_awaited(step.command, id)
  if dependency_list is none and not marked.is_empty() { fail :awaits_without_list(id) }
  prove if dependency_list is some(list) { lists_among(step.command, list) }
  awaited = without(marked, inputs)
  Job { id, inputs, outputs: outputs.keys(), words, dependency_list, awaited }
}

fn without(files: [Text], others: [Text]) -> List<Text> {
  claim every file: Text {
    result.has(file) == (files.has(file) and not others.has(file))
  }

  if files.is_empty() { return [] }
  unwanted = Set.of(others)
  files.filter(file => not unwanted.has(file))
}

fn marked_as_awaited(command: [Argument], id: StepId) -> List<Text> fails Problem {
  claim if succeeds {
    every file: Text { result.has(file) == awaits_among(command, file) }
  }

  claim if fails problem { is_fault_of(problem, command, id) }

  var files = List<Text>()
  for argument in command {
    if argument is :awaited(path) { files.push(canonical_name(path, id)) }
  }

  files
}

fn only_list(command: [Argument], id: StepId) -> Text? fails Problem {
  claim if succeeds {
    every file: Text { (result == file) == lists_among(command, file) }
  }

  claim if fails problem { is_fault_of(problem, command, id) }

  var list: Text? = none
  for argument in command {
    path = argument.list_path() else continue
    file = canonical_name(path, id)
    if list is some(earlier) and earlier != file {
      prove lists_among(command, earlier) and lists_among(command, file)
      fail :two_lists(id)
    }

    list = file
  }

  list
}

fn repeated_stream(command: [Argument]) -> Stream? {
  claim match result {
    some(stream) => redirects_twice(command, stream)
    none => every stream: Stream { not redirects_twice(command, stream) }
  }

  var seen = List<Stream>()
  for at, argument in command {
    invariant every stream: Stream {
      seen.has(stream) == any earlier in command[..at] { earlier.redirects(stream) }
    }

    stream = argument.stream() else continue
    if seen.has(stream) { return stream }
    seen.push(stream)
  }

  none
}

fn canonical_name(path: Str, id: StepId) -> Text fails Problem {
  claim if succeeds { paths.canonical(path) returns name and name == result }
  claim if fails problem {
    problem is :bad_path(step, given, flaw)
      and step == id
      and given == path
      and paths.is_refused(path, flaw)
  }

  paths.canonical(path) catch flaw { fail :bad_path(id, path, flaw) }
}

fn shell_words(command: [Argument], id: StepId) -> List<Text> fails Problem {
  claim if succeeds { are_words_for(command, result) }
  claim if fails problem { is_fault_of(problem, command, id) }

  var words: List<Text> = match command.first() {
    some(:word(program)) if not program.is_empty() => [quote_program(program, id)]
    some(:input(path)) if path.has('/') => [quote_program(path, id)]
    some(:input(path)) => fail :program_needs_folder(id, path)
    else => fail :no_program(id)
  }

  for at, argument in command[1..] {
    // The words so far are those of the program and the arguments before this one.
    invariant are_words_for(command[..at + 1], words)

    spec before = words
    match argument {
      :word(word) | :input(word) | :output(word) | :dependency_list(word) =>
        words.push(quote(word, id))
      :joined_input(prefix, path)
        | :joined_output(prefix, path)
        | :joined_dependency_list(prefix, path) => words.push(quote(prefix + path, id))
      :stdin(path) => words.append(["<", quote(path, id)])
      :stdout(path) => words.append([">", quote(path, id)])
      :hidden_input(_) | :hidden_output(_) | :hidden_dependency_list(_) | :awaited(_) => {}
    }

    prove argument.is_written_as(words[before.size..])
  }

  words
}

fn quote(word: Str, id: StepId) -> Text fails Problem {
  // Make ends a command at a line break, even inside quotes, and no argument can hold a NUL.
  if word.has('\n') or word.has(0) { fail :bad_word(id, word) }
  shlex.quote(word)
}

const shell_keywords: List<Text> = [
  "case", "coproc", "do", "done", "elif", "else", "esac", "fi", "for", "function", "if", "in",
  "select", "then", "time", "until", "while",
]

// At the start of a command, make would remove a bare @, - or +, and the shell would obey a
// keyword.
fn quote_program(program: Str, id: StepId) -> Text fails Problem {
  word = quote(program, id)
  is_special = word.get(0) is some('@' | '-' | '+') or shell_keywords.has(word)
  if is_special { "'{word}'" } else { word }
}
