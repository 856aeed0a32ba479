fn cleanup_of(files: [Text]) -> Cleanup {
  for_rules("clean", files.map(target => Rule { target, prerequisites: ["src/a"], recipe: [] }))
}

test "files go first, and then the project's folders from the inside out, and then what's left fails" {
  expect cleanup_of(["a/x", "a/b/c/y", "-", "/opt/z", "../up/w"])
      .rule().recipe
      .map(line => line.join(" "))
    == [
      "@rm -f a/x a/b/c/y ./- /opt/z ../up/w 2>/dev/null || true",
      "@rmdir a/b/c a/b a 2>/dev/null || true",
      "rm -f a/x a/b/c/y ./- /opt/z ../up/w",
    ]
}

expect cleanup_of([]).rule().recipe.is_empty()

test "a long list of files is split over commands that a shell accepts" {
  files = List.filled_by(20_000, at => "file{at}")
  recipe = cleanup_of(files).rule().recipe
  expect recipe.all(line => line.join(" ").size < 33_000)
  half = recipe.size / 2
  expect recipe[..half].flat_map(line => copy line[2..line.size - 3]) == files
  expect recipe[half..].flat_map(line => copy line[2..]) == files
}
