// Finds the outputs that may be their step's own input, since they have an input's file name, and
// the extra files that may be a source. Only the disk can tell whether their folders are the same
// too, so the makefile asks it.

import ./paths
import ./rules { Rule }

// A step's outputs and inputs that all end in the same file name. Awaited files count as inputs.
pub data Namesakes { outputs: List<Text>, inputs: List<Text> }

pub fn in_rule(rule: Rule) -> List<Namesakes> {
  between(rule.outputs, rule.prerequisites + rule.awaited)
}

// The cleaned files that have no rule stand for the outputs here, and all sources for the inputs.
pub fn of_extra_files(cleaned: [Text], all_rules: [Rule]) -> List<Namesakes> {
  made = Set.of(all_rules.map(rule => rule.target))
  extras = cleaned.filter(file => not made.has(file))
  if extras.is_empty() { return [] }

  between(extras, rules.sources(all_rules, made))
}

fn between(all_outputs: [Text], all_inputs: [Text]) -> List<Namesakes> {
  outputs = all_outputs.group_by(file => "{paths.file_name(file)}")
  var inputs = Map<Text, Set<Text>>()
  for file in all_inputs {
    name = paths.file_name(file)
    if outputs.has(name) { inputs.get_or_insert(name, Set()).add(file) }
  }

  inputs.map((name, files) => Namesakes { outputs: outputs[name], inputs: files.keys() })
}
