// Where make handles files as a list, it would misread a space or a % in one. So there each file is
// one word, with a * for each space and a [ for each %. No path has either of those.

part of makefile

fn as_word(file: Str) -> Text { file.replace(" ", "*").replace("%", "[") }

// These take an expression for one word, and give one that turns it back. They're written out where
// they're used, since a $(call) for each file would slow cleaning down.
fn path_of(word: Str) -> Text { "$(subst [,%,$(subst *, ,{word}))" }

fn wildcard_of(word: Str) -> Text { "$(subst [,%,$(subst *,\\ ,{word}))" }

fn shell_word_of(word: Str) -> Text { "'{path_of(escaping_quotes(word))}'" }

// `as_words` does what `as_word` does when make runs, to paths that are each followed by a
// backslash. `as_targets` turns any number of words back, and escapes them for a rule's first line.
const word_definitions = [
  `as_words = $(subst \, ,$(subst %,[,$(subst $(if ,, ),*,$1)))`,
  `as_names = $(subst *,\ ,$(subst :,\:,$(subst ;,\;,$1)))`,
  `as_targets = $(subst [,\%,$(call as_names,$1))`,
].join("\n")

// Only dependency lists need these.
const listed_word_definitions = [
  `as_prerequisites = $(subst [,%,$(subst |,\|,$(call as_names,$1)))`,
  "as_shell_word = {shell_word_of("$1")}",
].join("\n")
