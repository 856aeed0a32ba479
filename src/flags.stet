// A flag is a hidden file beside an output or a marker, which is there from when its step begins
// until it has succeeded. So it outlasts a make that's killed, and tells the next one.
//
// A flag's path depends on nothing but its file's, so that any later makefile finds it.

import xxh
import ./paths { flag_suffix }
import ./rules { Rule }

// File systems allow 255 bytes in a name, and a flag's has more in it than its file's.
const max_name_bytes = 200

// What stands for the file's name in its flag, if that's too long. No file's name ends with &.
pub fn short_name(file: Str) -> Text? {
  name = paths.file_name(file)
  if name.size > max_name_bytes { "{xxh.xxh64(name).hex(16)}&" } else { none }
}

pub fn for_file(file: Str) -> Text {
  // Flags are overwritten and removed, so none may be a step's file or one of its folders.
  claim every path: Text {
    if paths.canonical(path) returns name { name != result and not paths.is_inside(name, result) }
  }

  name = paths.file_name(file)
  "{file.trim_suffix(name)}.{short_name(file) else name}{flag_suffix}"
}

// The flags of the step that the rule runs, if it runs one.
pub fn for_rule(rule: Rule) -> List<Text> {
  var all = rule.outputs.map(output => for_file(output))
  if not all.is_empty() and not rule.outputs.has(rule.target) { all.push(for_file(rule.target)) }
  all
}
