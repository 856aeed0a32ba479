const link = StepId { index: 2, name: "link" }

fn message(problem: Problem) -> Text { "{problem}" }

test "a problem with a command names its step" {
  expect message(:no_program(link))
    == "step 2 (link) has to begin with a program, as a word or an input"
  expect message(:program_needs_folder(link, "ld"))
    == "step 2 (link) would look for ld on the PATH, so write ./ld to run that file"
  expect message(:no_output(link))
    == "step 2 (link) has no output, so make couldn't tell when to run it"
  expect message(:bad_word(link, "a\nb"))
    == "step 2 (link) has a line break or a NUL in the word \"a\nb\""
}

test "a problem with a name says which" {
  expect message(:file_is_folder("site", "site/a"))
    == "site is given as a file, but it's a folder that holds site/a, so name its files instead"
  expect message(:bad_target("a/", :not_a_file))
    == "a target can't be called \"a/\": it doesn't end with a file's name"
  expect message(:target_is_taken("all"))
    == "the target all is also a file or a target, so rename it in Options"
}

test "a problem with an extra file gives its path and the reason" {
  expect message(:bad_extra_file("tmp/", :not_a_file))
    == "an extra file can't have the path \"tmp/\": it doesn't end with a file's name"
  expect message(:extra_file_is_source("a.c", link))
    == "a.c can't be an extra file: it's a source of step 2 (link), and cleaning never removes one"
}
