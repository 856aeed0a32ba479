// Finds the outputs that may be their step's own input, since they have an input's file name, and
// the extra files that may be a source. Only the disk can tell whether their folders are the same
// too, so the makefile asks it.

import ./paths
import ./rules { Rule }

// Files that all end in the same file name. Those that may be removed are a step's outputs, or
// extra files. Those that are needed are that step's inputs and awaited files, or any step's
// sources.
pub data Namesakes { removable: List<Text>, needed: List<Text> }

pub fn in_rule(rule: Rule) -> List<Namesakes> {
  between(rule.outputs, rule.prerequisites + rule.awaited)
}

// The extra files are the cleaned files that have no rule.
pub fn of_extra_files(cleaned: [Text], all_rules: [Rule]) -> List<Namesakes> {
  made = Set.of(all_rules.map(rule => rule.target))
  extras = cleaned.filter(file => not made.has(file))
  if extras.is_empty() { return [] }

  between(extras, rules.sources(all_rules, made))
}

fn between(all_removable: [Text], all_needed: [Text]) -> List<Namesakes> {
  removable = all_removable.group_by(file => "{paths.file_name(file)}")
  var needed = Map<Text, Set<Text>>()
  for file in all_needed {
    name = paths.file_name(file)
    if removable.has(name) { needed.get_or_insert(name, Set()).add(file) }
  }

  needed.map((name, files) => Namesakes { removable: removable[name], needed: files.keys() })
}
