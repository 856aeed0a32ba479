// The part of the makefile that reads dependency lists. Make never includes a list, or evaluates
// any of it. An awk program picks out the names, and make only handles those as words.

part of makefile

// As paths.canonical, but it allows .. anywhere, and gives "" for a name that make can't watch.
// $reserved has the names of the targets that aren't files, each between two ?s. Linux allows 4,095
// bytes in a path.
const awk_canonical: List<Text> = [
  `function canonical(path,  parts, count, at, name) {`,
  `  count = split(path, parts, "/");`,
  `  if (parts[count] ~ /^\.?\.?$$/) return "";`,
  `  name = parts[1] == "" ? "/" : "";`,
  `  for (at = 1; at < count; at++) if (parts[at] !~ /^\.?$$/) name = name parts[at] "/";`,
  `  name = name parts[count];`,
  `  if (length(name) > 4095 || name ~ /[^ -\377]|[*?[\\]|^~|^-l|[ &)]$$/) return "";`,
  `  return index(ENVIRON["reserved"], "?" name "?") ? "" : name; }`,
]

// Prints each name of a list after a ?, and returns what's wrong with the list, if anything. A line
// break stands for an escaped space while a line is split, and \043 is a #.
const awk_print_names: List<Text> = [
  `function unescaped(word) {`,
  `  gsub(/\n/, " ", word); gsub("\\\\\043", "\043", word); gsub(/\$$\$$/, "$$", word); return word; }`,
  `function print_names(list,  status, line, goes_on, has_target, has_colon, count, words, at, word) {`,
  `  while ((status = (getline line < list)) > 0) {`,
  `    goes_on = sub(/\\$$/, "", line);`,
  `    if (!has_colon) {`,
  `      has_colon = match(line " ", /: /);`,
  `      if ((has_colon ? substr(line, 1, RSTART - 1) : line) ~ /[^ ]/) has_target = 1;`,
  `      line = has_colon ? substr(line, RSTART + 1) : ""; }`,
  `    gsub(/\\ /, "\n", line);`,
  `    count = split(line, words, /[ ]/);`,
  `    for (at = 1; at <= count; at++) {`,
  `      word = words[at] ""; if (word == "") continue;`,
  `      if (!(word in names)) names[word] = canonical(unescaped(word));`,
  `      if (names[word] == "") return "make can\047t watch this name: " unescaped(word);`,
  `      printf "?%s", names[word]; }`,
  `    if (!goes_on && (has_target || has_colon)) break; }`,
  `  if (status < 0 || !has_target != !has_colon) return "this isn\047t a dependency list"; }`,
]

// The input has a line for each list's key, and then one for its path.
const awk_main: List<Text> = [
  `{ key = $$0; getline list; path = list ~ /^\// ? list : "./" list;`,
  `  problem = print_names(path); close(path);`,
  `  printf "?%s\\", (problem == "" ? key : "");`,
  `  gsub(/[^ -\377]/, "?", problem);`,
  `  if (problem != "") print list ": " problem > "/dev/stderr"; }`,
  `END { for (word in names) if (names[word] != "") printf "%s\\", names[word]; }`,
]

// A shell command that takes a key, a path and a flag for each list. It prints these fields, each
// followed by a backslash, and says on standard error why a list is bad.
//
//     ?a.h?b.h?key   the names in a list, without the key if the list is bad
//     a.h            a name that's in some list
//     a.h?           one of those that's gone, or is a link that leads nowhere
//
// A list isn't opened while its flag is there, since its step may have left anything.
const read_lists = [
  `read_lists = finished() { while test $$\# -gt 0; do`,
  `    if test -f "$$2" && test ! -e "$$3"; then printf '%s\n' "$$1" "$$2";`,
  `    else printf "%s: this isn't a dependency list\n" "$$2" >&2; fi; shift 3; done; };`,
  `  fields() { set -f; IFS='\'; for field in $$(finished "$$@" |`,
  `      LC_ALL=C reserved=$(reserved_names) awk '$(list_parser)'); do`,
  `    case $$field in \?*) ;; *) test -e "$$field" || printf '%s?\\' "$$field";; esac;`,
  `    printf '%s\\' "$$field"; done; }; fields`,
].join(" \\\n")

fn reader_definitions(goals: [Text]) -> Text {
  reserved = shlex.quote("?{(goals + paths.special_targets).join("?")}?")
  parser = (awk_canonical + awk_print_names + awk_main).join(" \\\n  ")
  "reserved_names = {escaped(reserved, :argument)}\nlist_parser = \\\n  {parser}\n{read_lists}"
}
