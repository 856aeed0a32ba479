// Turns each job into a rule, with a marker file if it has several outputs.

import shlex
import ./paths
import ./steps { Job }

// Each line of the recipe is a list of words that are already quoted for the shell. Make doesn't
// print a line that begins with @.
pub data Rule { target: Text, prerequisites: List<Text>, recipe: List<List<Text>> }

// A file that stands for a step's outputs. If each output had the command in a rule of its own, a
// parallel make would run it several times at once.
pub data Marker { file: Text, outputs: List<Text> }

// Returns the target of each job's rule, which is its only output or else a new marker file.
pub fn choose_targets(jobs: [Job], reserved: [Text]) -> List<Text> {
  var taken = Set.of(reserved), targets = List<Text>()
  for job in jobs {
    for file in job.inputs + job.outputs {
      taken.add(file)
      for folder in paths.folders(file) { taken.add(folder) }
    }
  }

  for job in jobs {
    targets.push(if job.outputs.size == 1 { job.outputs[0] } else { new_marker(job, edit taken) })
  }

  targets
}

fn new_marker(job: Job, edit taken: Set<Text>) -> Text {
  var file = "{job.outputs[0]}.marker"
  while taken.has(file) { file.push('_') }
  taken.add(file)
  file
}

pub fn rule_for(job: Job, target: Str) -> Rule {
  if job.outputs.size == 1 {
    return Rule { target, prerequisites: job.inputs, recipe: [job.words] }
  }

  // The marker goes first, so that a command that fails or is killed never looks finished.
  marker = operand(target)
  recipe: List<List<Text>> = [["@rm", "-f", marker], job.words, ["@touch", marker]]
  Rule { target, prerequisites: job.inputs, recipe }
}

pub fn markers(jobs: [Job], targets: [Text]) -> List<Marker> {
  require targets.size == jobs.size

  var found = List<Marker>()
  for index, job in jobs {
    if job.outputs.size > 1 {
      found.push(Marker { file: targets[index], outputs: job.outputs })
    }
  }

  found
}

// Each output waits for the marker, and is then touched so that it's no older. That also rebuilds
// its consumers when a command such as tar gave it an old date.
pub fn Marker.rules(self) -> List<Rule> {
  @outputs.map(output => Rule {
    target: output,
    prerequisites: [@file],
    recipe: [["@touch", "-c", operand(output)]],
  })
}

// A file as a shell word that can't be taken for an option, or for standard output.
pub fn operand(file: Str) -> Text {
  shlex.quote(if file.starts_with("-") { "./{file}" } else { "{file}" })
}
