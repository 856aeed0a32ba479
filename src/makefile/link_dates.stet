// The parts of the makefile that rerun a step whose only output is a symbolic link.
//
// Make dates a link by the later of its own date and its file's. That's right for its readers, but
// would hide a change to an input from the link's own step. A step with a marker goes by that.

part of makefile

// Find tries each of its tests on each of its files, so each call is given few.
const max_comparison_bytes = 8_000

// `may_be_link` needs no process, but can't tell for a name with a space. It leaves links alone
// under make -t, which would touch their files instead.
//
// `newer` takes pairs of an output and its inputs, which are joined by ?. It prints each input
// that's newer than such a link itself. An input that's a link counts as make would count it, by
// each link on the way to its file.
//
// `stale_links` gives those links as targets. It only tries them singly if one of them is stale.
const link_definitions = [
  `may_be_link = $(and $(subst $(abspath $1)?,,$(realpath $1)?),$(wildcard $1), \`,
  `  $(subst $(realpath $(dir $1))/$(notdir $1)?,,$(realpath $1)?), \`,
  `  $(if $(findstring t,$(make_letters)),,yes))`,
  `compare_links = newer() { inputs=; tests=; while test $$\# -gt 0; do \`,
  `    test -h "$$1" && for input in $$2; do \`,
  `      inputs=$$inputs$$input?; tests=$$tests-o?-path?$$input?-newer?$$1?; hops=0; \`,
  `      while test -h "$$input" && test $$((hops += 1)) -le 40; do next=$$(readlink "$$input"); \`,
  `        case $$next in /*) input=$$next;; *) input=$${input%/*}/$$next;; esac; \`,
  `        find "$$input" -prune -newer "$$1"; done; done; shift 2; done; \`,
  `    test -z "$$inputs" || find $$inputs ! -prune $$tests; } 2>/dev/null; \`,
  `  stale() { IFS=?; test -z "$$(newer "$$@")" || while test $$\# -gt 0; do \`,
  `    test -z "$$(newer "$$1" "$$2")" || printf '%s\\' "$$1"; shift 2; done; }; stale`,
  `stale_links = $(if $(strip $1),$(call as_targets,$(call as_words,$(shell $(compare_links) $1))))`,
  `this_folder := $(or $(wildcard /proc/self/cwd),$(CURDIR))`,
].join("\n")

// The section for the steps that have inputs and no marker, if there are any.
pub fn linked_outputs(all_rules: [Rule]) -> Section? {
  var producers = Map<Text, Text>()
  for rule in all_rules {
    for output in rule.outputs { producers[output] = rule.target }
  }

  var pairs = List<Text>(), removals = ""
  for number, rule in all_rules {
    if rule.outputs != [rule.target] or rule.prerequisites.is_empty() { continue }
    is_link = "$(call may_be_link,{name(rule.target, :wildcard)})"
    for inputs in rule.prerequisites.chunks(max_files_per_line) {
      words = "{find_operand(rule.target)} {inputs.map(file => find_operand(file)).join(`\?`)}"
      pairs.push("$(if {is_link},{escaped(words, :argument)})")
    }

    earlier = Set.of(rule.prerequisites.filter_map(file => producers.get(file))).keys()
    if not earlier.is_empty() {
      removals.add("ifneq ({is_link},)\n{removal(rule, number, earlier)}endif\n")
    }
  }

  if pairs.is_empty() { return none }

  var text = "# Run a step if its output is a link that's older than an input.\n"
  for run in shell_lines.split(pairs, max_comparison_bytes) {
    text.add("$(call stale_links,{wrapped(run)}): .FORCE\n")
  }

  // With -n or -q, make takes a file that it would rebuild to be newer than any other.
  if not removals.is_empty() {
    text.add("ifeq ($(findstring n,$(make_letters))$(findstring q,$(make_letters)),)\n")
    text.add("{removals}endif\n")
  }

  Section { text, definitions: [make_letters, word_definitions, link_definitions] }
}

// Find would take a name such as ! or -a for a part of its expression.
fn find_operand(file: Str) -> Text {
  shlex.quote(if file.starts_with("/") { "{file}" } else { "./{file}" })
}

// The comparison is made as make starts, and so misses an input that's then rebuilt by one of the
// `earlier` targets. Make keeps the first date that it saw for the link, which may be any, and only
// a prerequisite that's missing is sure to outweigh that. So the link waits for itself by another
// name, whose rule removes it if one of those steps has run.
fn removal(rule: Rule, number: Int, earlier: [Text]) -> Text {
  is_guarded = not namesakes.in_rule(rule).is_empty()
  alias = other_name(rule.target, :target)
  refusal = if is_guarded { "$(refuse_own_inputs)" } else { "" }
  [
    "{target_list(earlier)}: private link_readers += {number}\n",
    "{name(rule.target, :target)}: {other_name(rule.target, :prerequisite)}\n",
    if is_guarded { "{alias}: private step_number = {number}\n" } else { "" },
    "{alias}: .FORCE{after_colon(earlier.map(file => name(file, :prerequisite)))}",
    "\t$(if $(value due/{number}),{refusal}@rm -f {escaped(operand(rule.target), :argument)})\n",
  ].join("")
}

// A path to the file that's no step's name for it. Make would drop a leading ./ from one.
fn other_name(file: Str, place: Place) -> Text {
  match file.cut_last('/') {
    (folder, some(rest)) => escaped("{folder}/./{rest}", place)
    (_, none) => "$(this_folder)/./{escaped(file, place)}"
  }
}
