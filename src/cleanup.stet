// The target that removes what a build made, and any extra files that the caller names.

import ./flags { flag_removal_end, flag_removal_start }
import ./paths
import ./problems { Problem }
import ./rules { Rule, operand }
import ./steps
import ./shell_lines

// The folders are removed only if they're empty, and each comes before the one that it's in.
pub data Cleanup { target: Text, files: List<Text>, folders: List<Text> }

// Whether `file` is the canonical name of one of the paths.
pub spec fn is_among(file: Text, given: [Text]) -> Bool {
  any path in given { steps.is_named(path, file) }
}

pub spec fn are_names_for(files: [Text], given: [Text]) -> Bool {
  (every file: Text { files.has(file) == is_among(file, given) }) and every path in given {
    paths.canonical(path) returns file and not paths.is_device(file)
  }
}

// The canonical names of the extra files, whose paths have to be fit for outputs.
pub fn extra_names(given: [Text]) -> List<Text> fails Problem {
  claim if succeeds { are_names_for(result, given) }
  claim if fails problem {
    problem is :bad_extra_file(path, flaw)
      and given.has(path)
      and steps.is_refused_output(path, flaw)
  }

  var files = List<Text>()
  for path in given {
    file = paths.canonical(path) catch flaw { fail :bad_extra_file(path, flaw) }
    if paths.is_device(file) { fail :bad_extra_file(path, :is_device) }
    files.push(file)
  }

  files
}

// Removes the target of each of these rules, and the extra files.
pub fn for_rules(target: Str, all_rules: [Rule], extras: [Text] = []) -> Cleanup {
  claim result.target == target and result.files.all_distinct(file => file)
  claim every file: Text {
    result.files.has(file) == (extras.has(file) or any rule in all_rules { rule.target == file })
  }

  files = Set.of(all_rules.map(rule => rule.target) + extras).keys()

  // A folder outside the project, such as /usr/local/bin, may be wanted even when it's empty.
  var inside = Set<Text>()
  for file in files {
    if file.starts_with("/") or file.starts_with("../") { continue }
    for folder in paths.folders(file) { inside.add(folder) }
  }

  Cleanup { target, files, folders: inside.keys().sorted_by(folder => -folder.count("/")) }
}

// Make stops at the first line that fails. So everything that can be removed goes quietly first,
// and the last lines fail if something is left, such as a folder where an output should be.
//
// The flags go after the files, so that a half-written file is never there without its flag.
pub fn Cleanup.rule(self, flags: [Text] = []) -> Rule {
  quietly: List<Text> = ["2>/dev/null", "||", "true"]
  recipe = lines(["@rm", "-f"], @files, quietly)
    + lines(flag_removal_start, flags, [flag_removal_end] + quietly)
    + lines(["@rmdir"], @folders, quietly)
    + lines(["rm", "-f"], @files, [])
  Rule { target: @target, prerequisites: [], recipe }
}

// As many commands as it takes to name all of the files.
fn lines(start: [Text], files: [Text], end: [Text]) -> List<List<Text>> {
  shell_lines.split(files.map(file => operand(file))).map(run => start + run + end)
}
