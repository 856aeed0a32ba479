// Writes the clean target. cleanup.stet says what it removes and in which order, and this adds the
// checks that spare a file that turns out to be a source.

part of makefile

// Gives, as shell words, those of its words that aren't in `kept`.
const unless_kept =
  "unless_kept = $(foreach path,$(filter-out $(kept),$1), {shell_word_of("$(path)")})"

const extra_sources = `extra_sources = $(call same_files,$1,a source,extra files with sources)`

// It removes everything but the steps' own inputs and the extra files that are sources, and then
// fails if there are any. `of_steps` has the namesakes in each of the rules.
pub fn clean(all: Cleanup, all_rules: [Rule], of_steps: [Namesakes]) -> Section {
  all_flags = all_rules.flat_map(flags.for_rule)
  of_extras = namesakes.of_extra_files(all.files, all_rules)
  groups = of_steps + of_extras
  if groups.is_empty() { return phony(all.rule(all_flags)) }

  doubtful = Set.of(groups.flat_map(group => group.removable))
  lists = calls("unless_kept", doubtful.map(file => as_word(file)))
  rest = Cleanup { ..all, files: all.files.filter(file => not doubtful.has(file)) }.rule(all_flags)
  checks = comparisons("own_inputs", of_steps) + comparisons("extra_sources", of_extras)
  text = [
    "all_namesakes = {checks}\n",
    "{name(all.target, :target)}:\n",
    "\t$(eval kept := $$(call as_words,$$(all_namesakes)))\n",
    lists.map(list => "\t@rm -f -- {list} 2>/dev/null || true\n").join(""),
    recipe_lines(rest).join(""),
    lists.map(list => "\trm -f -- {list}\n").join(""),
    "\t$(if $(kept),@false)\n",
    ".PHONY: {name(all.target, :prerequisite)}\n",
  ].join("")
  var definitions: List<Text> = [word_definitions, comparison_definitions, unless_kept]
  if not of_extras.is_empty() { definitions.push(extra_sources) }
  Section { text, definitions }
}
