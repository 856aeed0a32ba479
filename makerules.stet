// Writes a makefile from steps whose commands say which of their arguments are files.
//
//     backup = Step { name: "backup", command: [:word("cp"), :input("a.txt"), :output("old/a.txt")] }
//     text = makerules.plan([backup]).text()

pub module

import ./src/cleanup
import ./src/folders
import ./src/links
import ./src/makefile
import ./src/paths
import ./src/patterns
import ./src/problems
import ./src/rules
import ./src/stems
import ./src/steps

pub type Argument = steps.Argument
pub type Step = steps.Step

pub type Problem = problems.Problem
pub type StepId = problems.StepId
pub type Link = problems.Link
pub type Flaw = paths.Flaw

pub type Rule = rules.Rule
pub type PatternRule = patterns.PatternRule
pub type Pattern = patterns.Pattern
pub type Template = patterns.Template
pub type Marker = rules.Marker
pub type Folder = folders.Folder
pub type Cleanup = cleanup.Cleanup

// The names of the targets that aren't files.
pub data Options { default_target: Text = "all", clean_target: Text = "clean" }

pub type BuildFile {
  // Builds the outputs that no step reads, and so all of the others.
  pub readonly default_rule: Rule,
  // The rules that no pattern stands for.
  pub readonly rules: List<Rule>,
  pub readonly patterns: List<PatternRule>,
  pub readonly markers: List<Marker>,
  pub readonly folders: List<Folder>,
  pub readonly cleanup: Cleanup,
}

// Works out the rules for some steps, which may be in any order.
pub fn plan(all_steps: [Step], options: Options = Options {}) -> BuildFile fails Problem {
  var jobs = List<steps.Job>()
  for index, step in all_steps { jobs.push(steps.Job.of(step, index)) }
  _ = links.check(jobs)

  default_target = phony_target(options.default_target, jobs)
  clean_target = phony_target(options.clean_target, jobs)
  if clean_target == default_target { fail :target_is_taken(clean_target) }

  targets = rules.choose_targets(jobs, [default_target, clean_target])
  markers = rules.markers(jobs, targets)
  step_rules = List.filled_by(jobs.size, index => rules.rule_for(jobs[index], targets[index]))
  all_rules = step_rules + markers.flat_map(marker => marker.rules())
  factored = patterns.factor(all_rules, stems.propose(all_rules))
  BuildFile {
    default_rule: Rule {
      target: default_target,
      prerequisites: links.final_outputs(jobs),
      recipe: [],
    },
    rules: factored.rules,
    patterns: factored.patterns,
    markers,
    folders: folders.needed(jobs, targets),
    cleanup: cleanup.for_rules(clean_target, all_rules),
  }
}

fn phony_target(given: Str, jobs: [steps.Job]) -> Text fails Problem {
  name = paths.canonical(given) catch flaw { fail :bad_target(given, flaw) }
  if jobs.any(job => job.inputs.has(name) or job.outputs.has(name)) { fail :target_is_taken(name) }
  name
}

// The rule for each output and marker, with the patterns expanded.
pub fn BuildFile.expanded(self) -> List<Rule> {
  @patterns.flat_map(rule => rule.stems.map(stem => rule.pattern.expand(stem))) + @rules
}

// The makefile, for GNU make. Its paths are relative to the folder that make runs in.
pub fn BuildFile.text(self) -> Text {
  var sections: List<Text> = [makefile.phony(@default_rule)]
  for rule in @patterns { sections.push(makefile.pattern_rule(rule)) }
  for rule in @rules { sections.push(makefile.rule(rule)) }
  if not @markers.is_empty() { sections.push(makefile.missing_output_checks(@markers)) }
  for folder in @folders { sections.push(makefile.folder(folder)) }
  sections.push(makefile.phony(@cleanup.rule()))
  makefile.file(sections)
}
