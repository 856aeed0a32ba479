// The parts of the makefile that spare an output that's its step's own input.

part of makefile

// `same_files` takes pairs of lists, of files that may be removed and of their namesakes among the
// needed files. The files in a list are joined by ?, which no path has. It reports each file that's
// in the same folder as a namesake, and gives its name and a backslash, as `as_words` needs. Its
// second argument says what such a file is, and its third what's being compared.
//
// In a step's recipe its script is run by the failure trap, which knows it by its function's name.
const comparison_definitions = [
  "compare_folders = {comparison_function}() "
    + `{ IFS=?; while test $$\# -gt 0; do for output in $$1; do \`,
  `  test -e "$$output" || test -h "$$output" || continue; \`,
  `  name=$${output\#\#*/}; for input in $$2; do \`,
  `    if test "$${output%"$$name"}." -ef "$${input%"$$name"}."; then \`,
  `      printf "%s: this is $2, %s\n" "$$output" "$$input" >&2; \`,
  `      printf '%s\\' "$$output"; break; \`,
  `    fi; done; done; shift 2; done; }; ` + comparison_function,
  `same_files = $(shell $(compare_folders) $1)$(if $(filter-out 0,$(.SHELLSTATUS)), \`,
  `  $(error Can't compare $3))`,
  `own_inputs = $(call same_files,$1,its step's own input,outputs with inputs)`,
].join("\n")

// `refuse_own_inputs` stops make itself. If it only failed the recipe, make -i would go on to the
// command, and .DELETE_ON_ERROR might remove the file. It asks once for all of a step's rules.
const refusal_definitions = [
  `step_number =`,
  `namesakes_ =`,
  `refuse_own_inputs = $(if $(namesakes_$(step_number)), \`,
  `  $(error A step would overwrite its own input),$(eval namesakes_$(step_number) =))`,
].join("\n")

fn guard(is_guarded: Bool) -> Text {
  if is_guarded { "\t$(refuse_own_inputs)\n" } else { "" }
}

// Tells each step's rules which of its files to compare.
pub fn namesake_checks(all_rules: [Rule]) -> Section {
  var text = "# The outputs that may be their step's own input.\n"
  for number, rule in all_rules {
    groups = namesakes.in_rule(rule)
    if groups.is_empty() { continue }

    // An output that waits for a marker is touched by a rule of its own.
    targets = target_list(Set.of([rule.target] + groups.flat_map(group => group.removable)).keys())
    text.add("{targets}: private step_number = {number}\n")
    text.add("namesakes_{number} = {comparisons("own_inputs", groups)}\n")
  }

  Section { text, definitions: [comparison_definitions, refusal_definitions] }
}

// As many calls of the function as it takes to compare each removable file with each needed one.
fn comparisons(function: Str, groups: [Namesakes]) -> Text {
  var pairs = List<Text>()
  for group in groups {
    needed_lists = joined_lists(group.needed)
    for removable in joined_lists(group.removable) {
      for needed in needed_lists { pairs.push("{removable} {needed}") }
    }
  }

  calls(function, pairs).join("")
}

fn joined_lists(files: [Text]) -> List<Text> {
  shell_lines.split(files.map(file => shlex.quote(file))).map(run => run.join(`\?`))
}
