test "every spelling of a file has the same name" {
  expect canonical(each("a/b", "./a/b", "a//b", "a/./b", ".//./a/b")) == "a/b"
  expect canonical(each("/a", "//a", "/./a")) == "/a"
  expect canonical("./.././../a") == "../../a"
  expect canonical(".../..a") == ".../..a"
}

test "a path has to name one file" {
  expect canonical(each("", ".", "..", "/", "a/", "a/.", "../..")) fails :not_a_file
  expect canonical(each("a/../b", "../a/../b", "/../a")) fails :goes_back_up
}

test "names that make would misread are refused, even behind ./" {
  expect canonical(each("a\nb", "a\tb", "a\0")) fails :has_control
  expect canonical(each("*.c", "a?", "[id].js", "a\\b")) fails :has_wildcard
  expect canonical(each("~/a", "./~a", "-lm", "./-lm")) fails :bad_start
  expect canonical(each("a ", "a&", "lib.a(x.o)")) fails :bad_end
  expect canonical(each(".PHONY", "./.SUFFIXES")) fails :is_special
}

test "names that only look like those are kept" {
  name = each("a/~b", "a~", "a/-lm", "-x", "a (1).txt", "a&b", "a/.PHONY", ".config", "é")
  expect canonical(name) == name
}

table Part | spelling: Str {
  empty    | ""
  here     | "."
  up       | ".."
  a        | "a"
  b        | "b c"
}

test "a canonical name is its own canonical name" (parts: List<Part>) {
  name = canonical(parts.map(part => part.spelling).join("/") + "/file") catch _ { return }
  expect canonical(name) == name
}

expect folders("a").is_empty()
expect folders("a/b/c") == ["a/b", "a"]
expect folders("/a/b") == ["/a"]
expect folders("../../a/b") == ["../../a"]
expect folders("../a").is_empty()

// Every path of up to eight of these characters.
fn short_paths() -> List<Text> {
  var all: List<Text> = [""], longest: List<Text> = [""]
  for _ in 0..8 {
    longest = longest.flat_map(path => ["a", ".", "/"].map(end => "{path}{end}"))
    all.extend(longest)
  }

  all
}

// The model rewrites the text until there's nothing left to drop. It returns none for a refusal.
fn model_name(path: Str) -> Text? {
  if ["/", "/.", "/.."].any(end => "/{path}".ends_with(end)) { return none }

  var name = "{path}"
  for _ in 0..path.size { name = name.replace("//", "/").replace("/./", "/") }
  name = "{name.trim_prefix("./")}"

  var rest = name[..]
  while rest.strip_prefix("../") is some(after) { rest = after }
  if "/{rest}".contains("/../") { return none }
  name
}

test "every short path has the name that a model gives it, and the folders that the name has" {
  for path in short_paths() {
    name = canonical(path) catch _ {
      expect model_name(path) is none
      continue
    }

    expect model_name(path) == name
    prefixes = List.filled_by(name.size, end => name[..end])
    expect folders(name).reversed() == prefixes.filter(
      prefix => name[prefix.size] == '/' and prefix.split('/').any(part => part is not "" | "..")
    )
  }
}
