// Where make handles files as a list, it would misread a space or a % in one. So there each file is
// one word, with a * for each space and a [ for each %. No path has either of those.

part of makefile

fn as_word(file: Str) -> Text { file.replace(" ", "*").replace("%", "[") }

// `as_words` does the same when make runs, to paths that are each followed by a backslash.
//
// The others turn words back. `as_path` and `as_shell_word` take one word. `as_targets` takes any
// number, and escapes them for a rule's first line.
const word_definitions = [
  `as_words = $(subst \, ,$(subst %,[,$(subst $(if ,, ),*,$1)))`,
  `as_path = $(subst [,%,$(subst *, ,$1))`,
  "as_shell_word = '{escaping_quotes("$(as_path)")}'",
  `as_names = $(subst *,\ ,$(subst :,\:,$(subst ;,\;,$1)))`,
  `as_targets = $(subst [,\%,$(call as_names,$1))`,
].join("\n")

// Only dependency lists need words turned back into prerequisites, or into an argument of
// $(wildcard).
const listed_word_definitions = [
  `as_prerequisites = $(subst [,%,$(subst |,\|,$(call as_names,$1)))`,
  `as_wildcard = $(subst [,%,$(subst *,\ ,$1))`,
].join("\n")
