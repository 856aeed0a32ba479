// The parts of the makefile that rerun a step for the files in its dependency list.
//
// Each make reads the lists as it starts, so nothing is saved that could fall behind a list or a
// new makefile. A step has a key such as list//3/, which is no file's name, and which begins the
// names of its variables.

part of makefile

// Make's filter and filter-out take some 50 bytes of its stack for each pattern and each word, and
// it crashes if there's too little. `matching` and `without` do the same in parts, and have to be
// used for anything that grows with the lists or the steps.
const filtering_definitions = [
  `is_long = $(word 40001,$1)`,
  `first_part = $(wordlist 1,40000,$1)`,
  `other_parts = $(wordlist 40001,$(words $1),$1)`,
  `in_parts = $(if $(is_long),$(strip $(call $3,$2,$(first_part)) \`,
  `  $(call in_parts,$(other_parts),$2,$3)),$(call $3,$2,$1))`,
  `matching = $(if $(is_long),$(strip $(call matching,$(first_part),$2) \`,
  `  $(call matching,$(other_parts),$2)),$(call in_parts,$2,$1,filter))`,
  `without = $(if $(is_long),$(call without,$(other_parts),$(call without,$(first_part),$2)),$(call \`,
  `  in_parts,$2,$1,filter-out))`,
].join("\n")

// In these variables a file is one word, as words.stet describes.
//
// `load_lists` runs read_lists, sets `names` for each good list and `gone/FILE` for each file
// that's gone, and gives all the files. Only a key is expanded before an eval, and never a name.
const loading_definitions = [
  `is_any_gone :=`,
  `load_lists = $(call load_fields,$(call as_words,$(shell $(read_lists) $1 $2)))`,
  `load_quietly = $(call load_lists,$1,2>/dev/null)`,
  `load_fields = $(foreach field,$(call matching,%/,$1),$(call load_names,$(subst ?, ,$(field)))) \`,
  `  $(call load_files,$(call without,?%,$1))`,
  `load_names = $(eval $(lastword $1)names := $$1)`,
  `load_files = $(foreach path,$(call matching,%?,$1),$(eval gone/$$(subst ?,,$$(path)) := yes)) \`,
  `  $(if $(findstring ?,$1),$(eval is_any_gone := yes))$(call without,%?,$1)`,
].join("\n")

// These take a step's key, and most also take its `listed_files`, which `with_list` works out once.
//
// `watched_files` gives the prerequisites that a list adds, which include each awaited file that
// has the file name of a listed one. If the list is bad, or names a file that's gone or a missed
// dependency, the step is forced to run instead. So a list never makes one step wait for another.
const watching_definitions = [
  `listed_files = $(call without,$1 $($1outputs),$($1names))`,
  `with_list = $(call $2,$1,$(listed_files))`,
  `gone_files = $(if $(is_any_gone),$(strip $(foreach path,$2,$(value gone/$(path)))))`,
  `missed_files = $(call without,$($1inputs) $($1awaited),$(foreach path,$2,$(value made/$(path))))`,
  `is_list_due = $(if $($1names),$(gone_files)$(missed_files),yes)`,
  `awaited_endings = $(addprefix %/,$(call matching,$(notdir $($1awaited)),$(notdir $2)))`,
  `awaited_and_listed = $(if $($1awaited), \`,
  `  $(patsubst /%,%,$(call matching,$(awaited_endings),$(addprefix /,$($1awaited)))))`,
  `watched_files = $(if $(is_list_due),$(if $(has_restarted_make),,.FORCE), \`,
  `  $(call as_prerequisites,$(awaited_and_listed) $2))`,
].join("\n")

// Make expands a whole recipe before it runs any of it. So a new list is checked by another rule,
// named by the step's key, which waits for the marker and which the outputs wait for. If the list
// is bad, that puts the step's flags back, removes the marker and fails.
//
// The flags are gone by then. A parallel make may start every other step before it comes back
// to this one, and they'd all run again if it were stopped. The next make checks the list anyway.
const checking_definitions = [
  `note_new_list = $(if $(findstring n,$(make_letters)),,$(eval ran/$$@ := yes))`,
  `quoted_list = $(call as_shell_word,$($1file))`,
  `reload_list = $(eval $1names :=)$(if $(call load_lists,$1 $(quoted_list) '',),)`,
  "write_flag = $(if $(wildcard {wildcard_of("$(dir $1)")}.), \\",
  "  $(file >$(if $(filter /%,$1),,./){path_of("$1")}))",
  `refuse_list = $(foreach path,$($1flags),$(call write_flag,$(path))) \`,
  "  rm -f -- '{escaping_quotes("$<")}'; false",
  `report_missed = printf '%s: another step makes %s, so it has to be awaited or be an input\n' \`,
  `  $(quoted_list) $(call as_shell_word,$(firstword $(missed_files))) >&2;`,
  `judge_list = $(stop_restarting)$(if $($1names), \`,
  `  $(if $(missed_files),$(report_missed) $(refuse_list)),$(refuse_list))`,
  `check_list = $(if $(value ran/$<),$(call reload_list,$@)$(call with_list,$@,judge_list))`,
].join("\n")

// Make restarts whenever its makefile is written, which would go on forever if a list kept naming a
// file that's gone. So a list doesn't force the step that has just written the makefile. If it's
// the list of an earlier step, make stops at the second restart.
const restart_definitions = [
  `has_restarted_make = $(and $(MAKE_RESTARTS),$(call matching,$(MAKEFILE_LIST),$($1outputs)))`,
  `stop_restarting = $(if $(and $(filter-out 1,$(MAKE_RESTARTS)),$(is_list_due)), \`,
  `  $(error $(quoted_list) keeps the makefile out of date))`,
].join("\n")

// The section for all of the steps that have lists. It's skipped if make is only to clean, so that
// no list can stop that, even by way of a step that writes the makefile.
pub fn lists(all_rules: [Rule], default_target: Text, clean_target: Text) -> Section {
  var keys = List<Text>(), arguments = List<Text>(), steps = List<Text>()
  for number, rule in all_rules {
    list = rule.dependency_list else continue
    key = "list//{number}/"
    arguments.push("{key} {shlex.quote(list)} {shlex.quote(flags.for_file(list))}")
    steps.push(watch(rule, list, key))
    keys.push(key)
  }

  text = [
    "# Run a step if a file in its dependency list has changed or is gone.\n",
    "ifneq (?$(MAKECMDGOALS),?{escaped(clean_target, :argument)})\n",
    load(arguments, all_rules),
    steps.join(""),
    "\nlist_keys := {wrapped(keys)}\n",
    "$(list_keys):\n\t@$(check_list)\n.PHONY: $(list_keys)\n",
    "endif\n",
  ].join("")
  definitions: List<Text> = [
    make_letters,
    word_definitions,
    listed_word_definitions,
    reader_definitions([default_target, clean_target]),
    filtering_definitions,
    loading_definitions,
    watching_definitions,
    checking_definitions,
    restart_definitions,
  ]
  Section { text, definitions }
}

// Reads the lists. A listed file gets an empty rule, so that make goes on if it vanishes during the
// build. A source that some step needs doesn't, as it has to be there.
fn load(arguments: [Text], all_rules: [Rule]) -> Text {
  targets = Set.of(all_rules.map(rule => rule.target))
  [
    file_variable("needed_sources", rules.sources(all_rules, targets)),
    file_variable("made_files", targets.keys()),
    "$(foreach path,$(made_files),$(eval made/$$(path) := $$(path)))\n",
    "all_listed := $(sort {wrapped(calls("load_quietly", arguments))})\n",
    "$(call as_targets,$(call without,$(needed_sources),$(all_listed))):\n",
  ].join("")
}

fn watch(rule: Rule, list: Text, key: Str) -> Text {
  [
    "\n",
    file_variable("{key}file", [list]),
    file_variable("{key}outputs", rule.outputs + [rule.target]),
    file_variable("{key}flags", flags.for_rule(rule)),
    file_variable("{key}inputs", rule.prerequisites),
    file_variable("{key}awaited", rule.awaited),
    "{name(rule.target, :target)}: $(call with_list,{key},watched_files)\n",
    "{key}: {name(rule.target, :prerequisite)}\n",
    "{target_list(rule.outputs)}: | {key}\n",
  ].join("")
}

fn file_variable(variable: Str, files: [Text]) -> Text {
  "{variable} :={after_colon(files.map(file => escaped(as_word(file), :argument)))}"
}
