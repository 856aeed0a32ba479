// Finds the outputs that may be their step's own input, since they have an input's file name. Only
// the disk can tell whether their folders are the same too, so the makefile asks it.

import ./paths
import ./rules { Rule }

// A step's outputs and inputs that all end in the same file name. Awaited files count as inputs.
pub data Namesakes { outputs: List<Text>, inputs: List<Text> }

pub fn in_rule(rule: Rule) -> List<Namesakes> {
  outputs = rule.outputs.group_by(file => "{paths.file_name(file)}")
  var inputs = Map<Text, Set<Text>>()
  for file in rule.prerequisites + rule.awaited {
    name = paths.file_name(file)
    if outputs.has(name) { inputs.get_or_insert(name, Set()).add(file) }
  }

  inputs.map((name, files) => Namesakes { outputs: outputs[name], inputs: files.keys() })
}
