// Runs a step that's due for a reason that dates don't show.

part of makefile

// Gives .FORCE unless a file or a symbolic link has this name. It only needs a shell to tell a
// folder from a link to one. The name's only backslashes are those that escape its spaces.
const force_unless_file = [
  `force_unless_file = $(if $(wildcard $1),$(if $(wildcard $1/.),`,
  "  $(shell test -h './{escaping_quotes(`$(subst \,,$1)`)}' || echo .FORCE)),.FORCE)",
].join(" \\\n")

// Gives .FORCE if this flag is there. If a step that keeps failing writes the makefile, its flag
// would restart make -i forever, so then flags don't count from the second restart on.
const force_if = [
  `force_if = $(if $(wildcard $1),.FORCE)`,
  `ifneq ($(findstring i,$(make_letters)),)`,
  `ifneq ($(filter-out 1,$(MAKE_RESTARTS)),)`,
  `force_if =`,
  `endif`,
  `endif`,
].join("\n")

// Dates don't show that a step didn't finish, that a folder is in an output's place, or that one of
// a marker's outputs has been deleted. So the step is forced to run, which fails if a folder is in
// the way.
pub fn forced_steps(all_rules: [Rule]) -> Section {
  var text =
    "# Run a step if it didn't finish, or if one of its outputs is missing or is a folder.\n"
  for rule in all_rules {
    if rule.outputs.is_empty() { continue }
    target = name(rule.target, :target)
    var checks = rule.outputs.map(output => "$(call force_unless_file,{name(output, :wildcard)})")
    checks += flags.for_rule(rule).map(flag => "$(call force_if,{escaped(flag, :wildcard)})")
    text.add("{target}:{after_colon(checks)}")
    if flags.short_name(rule.target) is some(short) {
      text.add("{target}: private short_name = {short}\n")
    }
  }

  text.add(".PHONY: .FORCE\n")
  Section { text, definitions: [make_letters, force_unless_file, force_if] }
}
