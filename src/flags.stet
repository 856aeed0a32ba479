// A flag is a hidden file beside an output or a marker, which is there from when its step begins
// until it has succeeded. So it outlasts a make that's killed, and tells the next one.
//
// A flag's path depends on nothing but its file's, so that any later makefile finds it. A flag
// that's there makes its step run, whatever it holds. What it holds is for the step's own recipe:
//
//     nothing         The step has begun. An output's flag starts like this.
//     flags' paths    A marker's flag starts with a line for each of its outputs' flags. That's how
//                     the failure trap finds them all, however many they are.
//     an empty line   The step has failed. This is added to its flags, even if its command deleted
//                     them, by the failure trap or by `check_outputs`.
//
// `begin_step` writes the first two. `end_step` removes the flags only if the outputs' are still
// empty, since make -i reaches it after a failure too. Those are in makefile/step_lines.stet, and
// the trap is in makefile/failures.stet. If a dependency list turns out to be bad after that,
// `refuse_list` in makefile/lists.stet puts the flags back, empty.

import xxh
import ./paths { flag_suffix }
import ./rules { Rule }

// File systems allow 255 bytes in a name, and a flag's has more in it than its file's.
const max_name_bytes = 200

// A shell word for where a hard link is copied to before the copy replaces it, given the link's
// flag in $flag. With two suffixes, that's no file's name and no flag's. A copy that a killed step
// left is removed along with the flag.
pub const hard_link_copy = "\"$flag{flag_suffix}\""

// A shell command that removes flags, as the words that go before theirs and after them. It only
// runs rm if one is there.
pub const flag_removal_start: List<Text> = ["@for", "flag", "in"]

pub const flag_removal_end = `; do test ! -e "$flag" || set -- "$@" `
  + hard_link_copy
  + ` "$flag"; done; test $# = 0 || rm -f "$@"`

// What stands for the file's name in its flag, if that's too long. No file's name ends with &.
pub fn short_name(file: Str) -> Text? {
  name = paths.file_name(file)
  if name.size > max_name_bytes { "{xxh.xxh64(name).hex(16)}&" } else { none }
}

pub fn for_file(file: Str) -> Text {
  // Flags are overwritten and removed, so none may be a step's file or one of its folders.
  claim every path: Text {
    if paths.canonical(path) returns name { name != result and not paths.is_inside(name, result) }
  }

  name = paths.file_name(file)
  "{file.trim_suffix(name)}.{short_name(file) else name}{flag_suffix}"
}

// The flags of the step that the rule runs, if it runs one.
pub fn for_rule(rule: Rule) -> List<Text> {
  var all = rule.outputs.map(output => for_file(output))
  if not all.is_empty() and not rule.outputs.has(rule.target) { all.push(for_file(rule.target)) }
  all
}
