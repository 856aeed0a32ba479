// Writes a makefile from steps whose commands say which of their arguments are files.
//
//     backup = Step { name: "backup", command: [:word("cp"), :input("a.txt"), :output("old/a.txt")] }
//     text = makerules.plan([backup]).text()

pub module

part proofs/plan

import ./src/cleanup
import ./src/folders
import ./src/links
import ./src/makefile
import ./src/namesakes
import ./src/paths
import ./src/patterns
import ./src/problems
import ./src/rules
import ./src/stems
import ./src/steps

pub type Argument = steps.Argument
pub type Step = steps.Step

pub type Problem = problems.Problem
pub type StepId = problems.StepId
pub type Link = problems.Link
pub type Stream = problems.Stream
pub type Flaw = paths.Flaw

pub type Rule = rules.Rule
pub type PatternRule = patterns.PatternRule
pub type Pattern = patterns.Pattern
pub type Template = patterns.Template
pub type Marker = rules.Marker
pub type Folder = folders.Folder
pub type Cleanup = cleanup.Cleanup

pub data Options {
  // The names of the targets that aren't files.
  default_target: Text = "all",
  clean_target: Text = "clean",
  // More files for cleaning to remove, such as those that running the program leaves. Each is one
  // path, and never a wildcard.
  extra_files: List<Text> = [],
}

pub type BuildFile {
  // Builds the outputs that no step reads, and so all of the others.
  pub readonly default_rule: Rule,
  // The rules that no pattern stands for.
  pub readonly rules: List<Rule>,
  pub readonly patterns: List<PatternRule>,
  pub readonly markers: List<Marker>,
  pub readonly folders: List<Folder>,
  pub readonly cleanup: Cleanup,
}

// Works out the rules for some steps, which may be in any order.
pub fn plan(all_steps: [Step], options: Options = Options {}) -> BuildFile fails Problem {
  // No file has two producers.
  claim if succeeds { have_one_producer(all_steps) }

  // Two steps are only blamed for a file if both of them write it.
  claim if fails :two_producers(file, first, second) { both_write(file, first, second, all_steps) }

  // There's no cycle, since the steps have an order with each one after the producers of its
  // inputs and awaited files.
  claim if succeeds {
    any order: List<u32> { can_run_in(order, all_steps) }
  }

  // A reported cycle is real, and steps that could all run are never refused for one.
  claim if fails :cycle(cycle) { is_cycle(cycle, all_steps) }
  claim if fails :cycle(_) {
    every order: List<u32> { not can_run_in(order, all_steps) }
  }

  // Every redirection takes effect, since none is overridden by a later one.
  claim if succeeds {
    every step in all_steps { not step.loses_a_redirection() }
  }

  // No step awaits a file without a list, since no change to the file could then rerun it.
  claim if succeeds {
    every step in all_steps { not steps.awaits_without_list(step.command) }
  }

  // Whatever a refusal says is so. So steps that have none of these problems aren't refused.
  claim if fails problem {
    is_true_of(problem, all_steps, options.extra_files)
      or is_true_of_targets(problem, options, all_steps)
  }

  // Each step has a rule that all of its outputs lead to, whose prerequisites are just its inputs.
  claim if succeeds {
    every step in all_steps {
      any rule: Rule { result.carries_out(step, rule) }
    }
  }

  // No file has two rules, and none has the name of the default target or the clean target.
  claim if succeeds { result.expanded().all_distinct(rule => rule.target) }

  claim if succeeds {
    result.default_rule.target != result.cleanup.target and every rule: Rule {
      if result.includes(rule) {
        rule.target != result.default_rule.target and rule.target != result.cleanup.target
      }
    }
  }

  // There are no other rules, apart from those that have an output wait for its marker.
  claim if succeeds {
    every rule: Rule {
      if result.includes(rule) { result.accounts_for(rule, all_steps) }
    }
  }

  // No file is written by the commands of two rules, so no step is there twice.
  claim if succeeds { result.writes_each_file_once() }

  // A marker stands for one step's outputs, and is never a file of any step.
  claim if succeeds {
    every marker in result.markers {
      (any step in all_steps { step.writes_just(marker.outputs) })
        and every step in all_steps { not step.needs(marker.file) and not step.writes(marker.file) }
    }
  }

  // A marker is overwritten and cleaned, so its name has to set it apart from a user's other files.
  claim if succeeds {
    every marker in result.markers { rules.is_marker_name(marker.file, marker.outputs) }
  }

  // Each of the two targets has the name that was chosen for it, and the default one runs nothing.
  claim if succeeds {
    steps.is_named(options.default_target, result.default_rule.target)
      and steps.is_named(options.clean_target, result.cleanup.target)
      and result.default_rule.recipe.is_empty()
      and result.default_rule.outputs.is_empty()
  }

  // The default target asks for just the outputs that no step reads.
  claim if succeeds {
    every file: Text {
      result.default_rule.prerequisites.has(file) == is_final(file, all_steps)
    }
  }

  // Cleaning lists just the outputs, the markers and the extra files, once each.
  claim if succeeds { result.cleanup.files.all_distinct(file => file) }
  claim if succeeds {
    every file: Text {
      result.cleanup.files.has(file)
        == (is_made(file, all_steps, result.markers) or cleanup.is_among(file, options.extra_files))
    }
  }

  // Cleaning lists no file that steps only read or await.
  claim if succeeds {
    every file in result.cleanup.files {
      if any step in all_steps { step.needs(file) } {
        any step in all_steps { step.writes(file) }
      }
    }
  }

  // No extra file is passed over, or has a path that an output couldn't.
  claim if succeeds {
    every path in options.extra_files {
      paths.canonical(path) returns file
        and not paths.is_device(file)
        and result.cleanup.files.has(file)
    }
  }

  (jobs, extras) = linked(all_steps, options.extra_files)
  default_target = phony_target(options.default_target, jobs)
  if default_target.starts_with(".") or default_target.has('%') {
    fail :bad_target(options.default_target, :not_a_goal)
  }

  clean_target = phony_target(options.clean_target, jobs)
  if clean_target == default_target { fail :target_is_taken(clean_target) }

  targets = rules.choose_targets(jobs, [default_target, clean_target])
  all_rules = rules.for_jobs(jobs, targets)
  factored = patterns.factor(all_rules, stems.propose(all_rules))
  build = BuildFile {
    default_rule: Rule {
      target: default_target,
      prerequisites: links.final_outputs(jobs),
      recipe: [],
    },
    rules: factored.rules,
    patterns: factored.patterns,
    markers: rules.markers(jobs, targets),
    folders: folders.needed(jobs, targets),
    cleanup: cleanup.for_rules(clean_target, all_rules, extras),
  }

  proof targets_stay_distinct(all_rules, build)
  proof no_other_rules(all_steps, jobs, targets, all_rules, build)
  proof one_writer(jobs, targets, all_rules, build)
  proof targets_are_made(all_steps, jobs, targets, all_rules, build.markers)
  prove every index, step in all_steps {
    any rule: Rule { build.carries_out(step, rule) }
  } by {
    survives_factoring(step, jobs[index], all_rules, build)
  }

  build
}

// The job for each step and the name of each extra file, if they all fit together.
fn linked(all_steps: [Step], extra_files: [Text]) -> (List<steps.Job>, List<Text>) fails Problem {
  claim if succeeds {
    steps.are_jobs_for(result.0, all_steps) and links.have_one_producer(result.0)
  }

  claim if succeeds {
    cleanup.are_names_for(result.1, extra_files) and links.has_no_source(result.1, result.0)
  }

  claim if succeeds { have_one_producer(all_steps) }
  claim if succeeds {
    any order: List<u32> { can_run_in(order, all_steps) }
  }

  claim if fails :two_producers(file, first, second) { both_write(file, first, second, all_steps) }
  claim if fails :cycle(cycle) { is_cycle(cycle, all_steps) }
  claim if fails problem { is_true_of(problem, all_steps, extra_files) }

  jobs = steps.jobs_for(all_steps)
  extras = cleanup.extra_names(extra_files)
  order = links.check(jobs, extras)
  (jobs, extras)
}

spec fn is_true_of(problem: Problem, all: [Step], extra_files: [Text]) -> Bool {
  match problem {
    :two_producers(file, first, second) => both_write(file, first, second, all)
    :cycle(cycle) => is_cycle(cycle, all)
    :file_is_folder(file, inner) => {
      is_extra = cleanup.is_among(file, extra_files)
      holds_extra = cleanup.is_among(inner, extra_files)
      paths.is_inside(inner, file)
        and (is_extra or is_mentioned(file, all))
        and (holds_extra or is_mentioned(inner, all))
        and (is_extra or holds_extra or any step in all { step.writes(file) or step.writes(inner) })
    }
    :bad_extra_file(path, flaw) => extra_files.has(path) and steps.is_refused_output(path, flaw)
    :extra_file_is_source(file, id) => cleanup.is_among(file, extra_files)
      and is_id_among(id, all)
      and all[id.index].needs(file)
      and not any step in all { step.writes(file) }
    else => steps.is_fault_of_a_step(problem, all)
  }
}

spec fn is_true_of_targets(problem: Problem, options: Options, all: [Step]) -> Bool {
  match problem {
    :bad_target(name, flaw) if paths.is_refused(name, flaw) =>
      name == options.default_target or name == options.clean_target
    :bad_target(name, :not_a_goal) => name == options.default_target
      and paths.canonical(name) returns goal
      and (goal.starts_with(".") or goal.has('%'))
    :target_is_taken(name) => {
      is_default = steps.is_named(options.default_target, name)
      is_clean = steps.is_named(options.clean_target, name)
      (is_default and is_clean) or ((is_default or is_clean) and is_mentioned(name, all))
    }
    else => false
  }
}

spec fn is_mentioned(file: Text, all: [Step]) -> Bool {
  any step in all { step.needs(file) or step.writes(file) }
}

spec fn is_final(file: Text, all: [Step]) -> Bool {
  (any step in all { step.writes(file) }) and not any step in all { step.reads(file) }
}

spec fn is_made(file: Text, all: [Step], markers: [Marker]) -> Bool {
  (any step in all { step.writes(file) }) or any marker in markers { marker.file == file }
}

spec fn have_one_producer(all: [Step]) -> Bool {
  every a, first in all {
    every b, second in all {
      every file: Text {
        if first.writes(file) and second.writes(file) { a == b }
      }
    }
  }
}

spec fn is_id_among(id: StepId, all: [Step]) -> Bool {
  id.index < all.size and id.name == all[id.index].name
}

spec fn both_write(file: Text, first: StepId, second: StepId, all: [Step]) -> Bool {
  first.index < second.index
    and is_id_among(first, all)
    and is_id_among(second, all)
    and all[first.index].writes(file)
    and all[second.index].writes(file)
}

// Whether each of these steps needs a file that the next writes, and the last one that the first
// does.
spec fn is_cycle(cycle: [Link], all: [Step]) -> Bool {
  cycle.size > 0
    and (every link in cycle { is_id_among(link.step, all) })
    and every at, link in cycle {
      all[link.step.index].needs(link.needs)
        and all[cycle[if at + 1 < cycle.size { at + 1 } else { 0 }].step.index].writes(link.needs)
    }
}

spec fn can_run_in(order: [u32], all: [Step]) -> Bool {
  (every index in 0..all.size {
    any listed in order { Int(listed) == index }
  })
    and every at, consumer in order {
      consumer < all.size and every index, step in all {
        every file: Text {
          if all[consumer].needs(file) and step.writes(file) {
            any earlier in 0..at { Int(order[earlier]) == index }
          }
        }
      }
    }
}

spec fn BuildFile.includes(self, rule: Rule) -> Bool { patterns.includes(@rules, @patterns, rule) }

// Whether the list has just the plan's rules, with one for each stem of each pattern.
spec fn BuildFile.is_listed_by(self, listed: [Rule]) -> Bool {
  (every rule: Rule { listed.has(rule) == @includes(rule) })
    and listed.size == @rules.size + patterns.stem_count(@patterns)
}

spec fn is_rule_of(step: Step, rule: Rule) -> Bool {
  opaque
  (any line in rule.recipe { step.is_quoted_as(line) and rule.runs(line) })
    and (every file: Text { rule.prerequisites.has(file) == step.reads(file) })
    and (every file: Text { rule.awaited.has(file) == step.awaits(file) })
    and step.writes_just(rule.outputs)
    and step.lists_just_in(rule.dependency_list)
}

spec fn BuildFile.accounts_for(self, rule: Rule, all: [Step]) -> Bool {
  if rule.outputs.is_empty() {
    any marker in @markers {
      marker.outputs.has(rule.target) and rule.waits_for(marker.file)
    }
  } else {
    (any step in all { is_rule_of(step, rule) })
      and if rule.outputs.size > 1 or rule.dependency_list is not none {
        any marker in @markers {
          marker.file == rule.target and marker.outputs == rule.outputs
        }
      }
  }
}

spec fn BuildFile.writes_each_file_once(self) -> Bool {
  every first: Rule {
    every second: Rule {
      every file in first.outputs {
        if @includes(first) and @includes(second) and second.outputs.has(file) { first == second }
      }
    }
  }
}

spec fn BuildFile.carries_out(self, step: Step, rule: Rule) -> Bool {
  opaque
  @includes(rule) and is_rule_of(step, rule) and every file: Text {
    if step.writes(file) and rule.target != file {
      any waiting: Rule {
        @includes(waiting) and waiting.target == file and waiting.waits_for(rule.target)
      }
    }
  }
}

fn phony_target(given: Str, jobs: [steps.Job]) -> Text fails Problem {
  claim if succeeds {
    steps.is_named(given, result) and not steps.is_used(result, jobs)
  }

  claim if fails problem {
    match problem {
      :bad_target(name, flaw) => name == given and paths.is_refused(given, flaw)
      :target_is_taken(name) => steps.is_named(given, name) and steps.is_used(name, jobs)
      else => false
    }
  }

  name = paths.canonical(given) catch flaw { fail :bad_target(given, flaw) }
  if jobs.any(job => job.inputs.has(name) or job.awaited.has(name) or job.outputs.has(name)) {
    fail :target_is_taken(name)
  }

  name
}

// The rule for each output and marker, with the patterns expanded.
pub fn BuildFile.expanded(self) -> List<Rule> {
  claim @is_listed_by(result)

  patterns.expand(@patterns) + @rules
}

// The makefile, for GNU make. Its paths are relative to the folder that make runs in.
pub fn BuildFile.text(self) -> Text {
  all_rules = @expanded()
  groups = all_rules.flat_map(namesakes.in_rule)
  is_guarded = not groups.is_empty()

  var sections: List<makefile.Section> = [makefile.phony(@default_rule)]
  if not all_rules.is_empty() {
    sections.push(makefile.step_rules(@patterns, @rules, is_guarded))
    sections.push(makefile.forced_steps(all_rules))
    sections.push(makefile.trapped_steps(all_rules))
  }

  if makefile.linked_outputs(all_rules) is some(section) { sections.push(section) }
  if is_guarded { sections.push(makefile.namesake_checks(all_rules)) }
  if all_rules.any(rule => rule.dependency_list is not none) {
    sections.push(makefile.lists(all_rules, @default_rule.target, @cleanup.target))
  }

  for folder in @folders { sections.push(makefile.folder(folder)) }
  sections.push(makefile.clean(@cleanup, all_rules, groups))
  makefile.file(sections)
}
