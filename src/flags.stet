// A flag is a hidden file beside a rule's target, which is there from when the rule's step begins
// until it has succeeded. So it outlasts a make that's killed, and tells the next one.

import xxh
import ./paths
import ./rules { Rule }

// File systems allow 255 bytes in a name, and a flag's has more in it than its target's.
const max_name_bytes = 200

// Returns what flags' names end with.
pub fn choose_suffix(all_rules: [Rule]) -> Text {
  // Flags are overwritten and removed, so none may be a step's file or one of its folders.
  claim every rule in all_rules {
    not rule.target.contains(result)
      and (every file in rule.prerequisites { not file.contains(result) })
      and every file in rule.awaited { not file.contains(result) }
  }

  var suffix = ".unfinished"
  while all_rules.any(rule => mentions(rule, suffix)) { suffix.push('_') }
  suffix
}

fn mentions(rule: Rule, text: Str) -> Bool {
  rule.target.contains(text)
    or rule.prerequisites.any(file => file.contains(text))
    or rule.awaited.any(file => file.contains(text))
}

// What stands for the target's name in its flag, if that's too long. No target's name ends with &.
pub fn short_name(target: Str) -> Text? {
  name = paths.file_name(target)
  if name.size > max_name_bytes { "{xxh.xxh64(name).hex(16)}&" } else { none }
}

pub fn for_target(target: Str, suffix: Str) -> Text {
  name = paths.file_name(target)
  "{target.trim_suffix(name)}.{short_name(target) else name}{suffix}"
}
