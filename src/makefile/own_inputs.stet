// The parts of the makefile that spare an output that's its step's own input, or an extra file
// that's a source.

part of makefile

// `own_inputs` takes pairs of lists, of outputs and of their namesakes among the inputs. It reports
// each output that's in the same folder as one of those, and gives its name and a backslash, as
// `as_words` needs. The files in a list are joined by ?, which no path has.
//
// In a step's recipe its script is run by the failure trap, which knows it by its function's name.
//
// `refuse_own_inputs` stops make itself. If it only failed the recipe, make -i would go on to the
// command, and .DELETE_ON_ERROR might remove the file. It asks once for all of a step's rules.
//
// `unless_kept` gives, as shell words, those of its words that aren't in `kept`.
const own_input_definitions = [
  "compare_folders = {comparison_function}() "
    + `{ IFS=?; while test $$\# -gt 0; do for output in $$1; do \`,
  `  test -e "$$output" || test -h "$$output" || continue; \`,
  `  name=$${output\#\#*/}; for input in $$2; do \`,
  `    if test "$${output%"$$name"}." -ef "$${input%"$$name"}."; then \`,
  `      printf "%s: this is its step's own input, %s\n" "$$output" "$$input" >&2; \`,
  `      printf '%s\\' "$$output"; break; \`,
  `    fi; done; done; shift 2; done; }; ` + comparison_function,
  `own_inputs = $(shell $(compare_folders) $1)$(if $(filter-out 0,$(.SHELLSTATUS)), \`,
  `  $(error Can't compare outputs with inputs))`,
  `step_number =`,
  `namesakes_ =`,
  `refuse_own_inputs = $(if $(namesakes_$(step_number)), \`,
  `  $(error A step would overwrite its own input),$(eval namesakes_$(step_number) =))`,
  `unless_kept = $(foreach path,$(filter-out $(kept),$1), $(call as_shell_word,$(path)))`,
].join("\n")

// As `own_inputs`, but for extra files and sources, and so with another message.
const extra_sources_definition = [
  `extra_sources = $(shell $(subst its step's own input,a source,$(compare_folders)) $1)$(if \`,
  `  $(filter-out 0,$(.SHELLSTATUS)),$(error Can't compare extra files with sources))`,
].join("\n")

fn guard(is_guarded: Bool) -> Text {
  if is_guarded { "\t$(refuse_own_inputs)\n" } else { "" }
}

// Tells each step's rules which of its files to compare.
pub fn namesake_checks(all_rules: [Rule]) -> Section {
  var text = "# The outputs that may be their step's own input.\n"
  for number, rule in all_rules {
    groups = namesakes.in_rule(rule)
    if groups.is_empty() { continue }

    // An output that waits for a marker is touched by a rule of its own.
    targets = target_list(Set.of([rule.target] + groups.flat_map(group => group.outputs)).keys())
    text.add("{targets}: private step_number = {number}\n")
    text.add("namesakes_{number} = {comparisons("own_inputs", groups)}\n")
  }

  Section { text, definitions: [own_input_definitions] }
}

// As many calls of the function as it takes to compare each output with each of its namesakes.
fn comparisons(function: Str, groups: [Namesakes]) -> Text {
  var pairs = List<Text>()
  for group in groups {
    input_lists = joined_lists(group.inputs)
    for outputs in joined_lists(group.outputs) {
      for inputs in input_lists { pairs.push("{outputs} {inputs}") }
    }
  }

  calls(function, pairs).join("")
}

fn joined_lists(files: [Text]) -> List<Text> {
  cleanup.batches(files.map(file => shlex.quote(file))).map(batch => batch.join(`\?`))
}

fn calls(function: Str, words: [Text]) -> List<Text> {
  cleanup.batches(words).map(batch => "$(call {function},{escaped(batch.join(" "), :argument)})")
}

// The clean target. It removes everything but the steps' own inputs and the extra files that are
// sources, and then fails if there are any.
pub fn clean(
  all: Cleanup,
  all_flags: [Text],
  of_steps: [Namesakes],
  of_extras: [Namesakes],
) -> Section {
  groups = of_steps + of_extras
  if groups.is_empty() { return phony(all.rule(all_flags)) }

  doubtful = Set.of(groups.flat_map(group => group.outputs))
  lists = calls("unless_kept", doubtful.map(file => as_word(file)))
  rest = Cleanup { ..all, files: all.files.filter(file => not doubtful.has(file)) }.rule(all_flags)
  checks = comparisons("own_inputs", of_steps) + comparisons("extra_sources", of_extras)
  text = [
    "all_namesakes = {checks}\n",
    "{name(all.target, :target)}:\n",
    "\t$(eval kept := $$(call as_words,$$(all_namesakes)))\n",
    lists.map(list => "\t@rm -f -- {list} 2>/dev/null || true\n").join(""),
    recipe_lines(rest).join(""),
    lists.map(list => "\trm -f -- {list}\n").join(""),
    "\t$(if $(kept),@false)\n",
    ".PHONY: {name(all.target, :prerequisite)}\n",
  ].join("")
  var definitions: List<Text> = [word_definitions, own_input_definitions]
  if not of_extras.is_empty() { definitions.push(extra_sources_definition) }
  Section { text, definitions }
}
