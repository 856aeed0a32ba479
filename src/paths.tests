test "every spelling of a file has the same name" {
  expect canonical(each("a/b", "./a/b", "a//b", "a/./b", ".//./a/b")) == "a/b"
  expect canonical(each("/a", "//a", "/./a")) == "/a"
  expect canonical("./.././../a") == "../../a"
  expect canonical(".../..a") == ".../..a"
}

test "a path has to name one file" {
  expect canonical(each("", ".", "..", "/", "a/", "a/.", "../..")) fails :not_a_file
  expect canonical(each("a/../b", "../a/../b", "/../a")) fails :goes_back_up
}

test "names that make would misread are refused, even behind ./" {
  expect canonical(each("a\nb", "a\tb", "a\0")) fails :has_control
  expect canonical(each("*.c", "a?", "[id].js", "a\\b")) fails :has_wildcard
  expect canonical(each("~/a", "./~a", "-lm", "./-lm")) fails :bad_start
  expect canonical(each("a ", "a&", "lib.a(x.o)")) fails :bad_end
  expect canonical(each(".PHONY", "./.SUFFIXES")) fails :is_special
}

test "names that only look like those are kept" {
  name = each("a/~b", "a~", "a/-lm", "-x", "a (1).txt", "a&b", "a/.PHONY", ".config", "é")
  expect canonical(name) == name
}

table Part | spelling: Str {
  empty    | ""
  here     | "."
  up       | ".."
  a        | "a"
  b        | "b c"
}

test "a canonical name is its own canonical name" (parts: List<Part>) {
  name = canonical(parts.map(part => part.spelling).join("/") + "/file") catch _ { return }
  expect canonical(name) == name
}

expect folders("a").is_empty()
expect folders("a/b/c") == ["a/b", "a"]
expect folders("/a/b") == ["/a"]
expect folders("../../a/b") == ["../../a"]
expect folders("../a").is_empty()
