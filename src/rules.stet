// Turns each job into a rule, with a marker file if it has several outputs or a dependency list.

import shlex
import ./links
import ./paths
import ./steps { Job, is_used }

// Each line of the recipe is a list of words that are already quoted for the shell. Make doesn't
// print a line that begins with @.
pub data Rule {
  target: Text,
  prerequisites: List<Text>,
  recipe: List<List<Text>>,
  // The files that a step's command has to write. A rule that runs no step has none.
  outputs: List<Text> = [],
  // The output in which the command lists the files that it read.
  dependency_list: Text? = none,
  // These are made first, but a change to one only counts if the list has its file name.
  awaited: List<Text> = [],
}

// A file that stands for a step's outputs. If each output had the command in a rule of its own, a
// parallel make would run it several times at once.
pub data Marker { file: Text, outputs: List<Text> }

// Returns the target of each job's rule, which is its only output or else a new marker file.
pub fn choose_targets(jobs: [Job], reserved: [Text]) -> List<Text> {
  claim result.size == jobs.size
  claim are_targets_for(result, jobs)
  claim every index, target in result {
    if jobs[index].has_marker() { not reserved.has(target) }
  }

  var taken = names_in_use(jobs), targets = List<Text>()
  taken.extend(reserved)
  for job in jobs {
    invariant every file: Text {
      if is_used(file, jobs) or reserved.has(file) { taken.has(file) }
    }

    invariant every index, target in targets {
      is_target_for(target, jobs[index], jobs)
        and if jobs[index].has_marker() {
          taken.has(target)
            and not reserved.has(target)
            and every earlier in 0..index { targets[earlier] != target }
        }
    }

    targets.push(if job.has_marker() { new_marker(job, edit taken) } else { job.outputs[0] })
  }

  targets
}

spec fn is_target_for(target: Text, job: Job, jobs: [Job]) -> Bool {
  if job.has_marker() {
    not is_used(target, jobs) and is_marker_name(target, job.outputs)
  } else {
    target == job.outputs[0]
  }
}

// Whether the name begins with the first output's and then ".marker".
pub spec fn is_marker_name(file: Text, outputs: [Text]) -> Bool {
  outputs.size > 0 and file.bytes.starts_with(outputs[0].bytes + ".marker".bytes)
}

// Each job has its target, and no two share a marker.
pub spec fn are_targets_for(targets: [Text], jobs: [Job]) -> Bool {
  targets.size == jobs.size and every index, target in targets {
    is_target_for(target, jobs[index], jobs)
      and if jobs[index].has_marker() {
        every earlier in 0..index { targets[earlier] != target }
      }
  }
}

fn names_in_use(jobs: [Job]) -> Set<Text> {
  claim every file: Text {
    if is_used(file, jobs) { result.has(file) }
  }

  var names = Set<Text>()
  for job in jobs {
    files = job.needed_files() + job.outputs
    names.extend(files)
    for file in files {
      for folder in paths.folders(file) { names.add(folder) }
    }
  }

  names
}

fn new_marker(job: Job, edit taken: Set<Text>) -> Text {
  claim not (old taken).has(result) and taken.has(result)
  claim every file in old taken { taken.has(file) }
  claim is_marker_name(result, job.outputs)

  var file = "{job.outputs[0]}.marker"
  while taken.has(file) { file.push('_') }
  taken.add(file)
  file
}

// Whether asking make for the file leads to this rule, directly or through a marker.
pub spec fn leads_to(file: Text, rule: Rule, all: [Rule]) -> Bool {
  rule.target == file
    or any waiting in all { waiting.target == file and waiting.waits_for(rule.target) }
}

// Whether the recipe runs this command once, and does nothing else but renew the rule's marker.
pub spec fn Rule.runs(self, command: List<Text>) -> Bool {
  if @outputs.size == 1 and @dependency_list is none {
    @target == @outputs[0] and @recipe.size == 1 and @recipe[0] == command
  } else {
    @recipe.size == 3
      and @recipe[1] == command
      and @recipe[0] == ["@rm", "-f", operand(@target)]
      and @recipe[2] == ["@touch", operand(@target)]
  }
}

// Whether the rule just touches its target after the marker.
pub spec fn Rule.waits_for(self, marker: Text) -> Bool {
  @prerequisites == [marker]
    and @outputs.is_empty()
    and @dependency_list is none
    and @awaited.is_empty()
    and @recipe.size == 1
    and @recipe[0] == ["@touch", "-ch", operand(@target)]
}

pub spec fn runs_job(rule: Rule, job: Job) -> Bool {
  rule.prerequisites == job.inputs
    and rule.outputs == job.outputs
    and rule.dependency_list == job.dependency_list
    and rule.awaited == job.awaited
    and rule.runs(job.words)
}

pub spec fn is_rule_for(rule: Rule, job: Job, all: [Rule]) -> Bool {
  runs_job(rule, job) and every file in job.outputs { leads_to(file, rule, all) }
}

// Whether the rule runs the job, or has one of its outputs wait for its marker.
pub spec fn belongs_to(rule: Rule, job: Job, target: Text) -> Bool {
  if rule.target == target {
    runs_job(rule, job)
  } else {
    job.has_marker() and job.outputs.has(rule.target) and rule.waits_for(target)
  }
}

pub spec fn all_belong_to(all: [Rule], jobs: [Job], targets: [Text]) -> Bool {
  targets.size == jobs.size and every rule in all {
    any index, job in jobs { belongs_to(rule, job, targets[index]) }
  }
}

pub spec fn has_rule_for(job: Job, all: [Rule]) -> Bool {
  any rule in all { is_rule_for(rule, job, all) }
}

// The rule for each job's target, and for each output that waits for a marker.
pub fn for_jobs(jobs: [Job], targets: [Text]) -> List<Rule> {
  require targets.size == jobs.size
  proved require are_targets_for(targets, jobs), links.have_one_producer(jobs)
  proved require every job in jobs { job.outputs.all_distinct(file => file) }
  claim result.all_distinct(rule => rule.target)
  claim every job in jobs { has_rule_for(job, result) }
  claim all_belong_to(result, jobs, targets)
  claim every target in targets {
    any rule in result { rule.target == target }
  }

  var all = List<Rule>()
  for index, job in jobs {
    // The rules so far have different targets, and each belongs to an earlier job.
    invariant all.all_distinct(rule => rule.target)
    invariant every rule in all {
      any done in 0..index { belongs_to(rule, jobs[done], targets[done]) }
    }

    own = for_job(job, targets[index])

    // No two jobs share an output or a marker, so these targets are all new.
    prove every rule in own {
      every earlier in all { earlier.target != rule.target }
    }

    all.append(own)
  }

  all
}

fn for_job(job: Job, target: Text) -> List<Rule> {
  proved require if job.has_marker() {
    not job.outputs.has(target)
  } else {
    target == job.outputs[0]
  }

  proved require job.outputs.all_distinct(file => file)
  claim result.all_distinct(rule => rule.target)
  claim has_rule_for(job, result)
  claim any rule in result { rule.target == target }
  claim every rule in result { belongs_to(rule, job, target) }

  if not job.has_marker() { return [running(job, target, [job.words])] }

  // The marker is removed first, so that a command that fails or is killed never looks finished.
  // The failure trap in makefile/failures.stet knows the marker's lines by how they begin.
  marker = operand(target)
  recipe: List<List<Text>> = [["@rm", "-f", marker], job.words, ["@touch", marker]]
  var own: List<Rule> = [running(job, target, recipe)]
  own.append(job.outputs.map(output => wait_for_marker(output, target)))
  own
}

fn running(job: Job, target: Text, take recipe: List<List<Text>>) -> Rule {
  Rule {
    target,
    prerequisites: job.inputs,
    recipe,
    outputs: job.outputs,
    dependency_list: job.dependency_list,
    awaited: job.awaited,
  }
}

// The output is touched so that it's no older than the marker. With -h, a link to a source leaves
// the source alone.
fn wait_for_marker(output: Text, marker: Text) -> Rule {
  claim result.target == output and result.waits_for(marker)

  Rule { target: output, prerequisites: [marker], recipe: [["@touch", "-ch", operand(output)]] }
}

// There's a marker for each job that needs one, and no other.
pub spec fn are_markers_for(all: [Marker], jobs: [Job], targets: [Text]) -> Bool {
  targets.size == jobs.size
    and (every index, job in jobs {
      if job.has_marker() {
        any marker in all {
          marker.file == targets[index] and marker.outputs == job.outputs
        }
      }
    })
    and every marker in all {
      any index, job in jobs {
        job.has_marker() and marker.file == targets[index] and marker.outputs == job.outputs
      }
    }
}

pub fn markers(jobs: [Job], targets: [Text]) -> List<Marker> {
  require targets.size == jobs.size
  claim are_markers_for(result, jobs, targets)

  var found = List<Marker>()
  for index, job in jobs {
    if job.has_marker() {
      found.push(Marker { file: targets[index], outputs: job.outputs })
    }
  }

  found
}

// The files that the rules read or await, apart from their `targets`.
pub fn sources(all: [Rule], targets: Set<Text>) -> List<Text> {
  var needed = Set<Text>()
  for rule in all {
    needed.extend(rule.prerequisites)
    needed.extend(rule.awaited)
  }

  needed.difference(targets).keys()
}

// A file as a shell word that can't be taken for an option, or for standard output.
pub fn operand(file: Str) -> Text {
  // It's given to rm, so it mustn't name another file.
  claim result == shlex.quote(file) or result == shlex.quote("./{file}")

  shlex.quote(if file.starts_with("-") { "./{file}" } else { "{file}" })
}
