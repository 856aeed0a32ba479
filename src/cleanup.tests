fn cleanup_of(files: [Text]) -> Cleanup {
  for_rules("clean", files.map(target => Rule { target, prerequisites: ["src/a"], recipe: [] }))
}

test "files go first, and then the project's folders from the inside out" {
  expect cleanup_of(["a/x", "a/b/c/y", "-", "/opt/z", "../up/w"])
      .rule().recipe
      .map(line => line.join(" "))
    == ["rm -f a/x a/b/c/y ./- /opt/z ../up/w", "@rmdir a/b/c a/b a 2>/dev/null || true"]
}

expect cleanup_of([]).rule().recipe.is_empty()

test "a long list of files is split over commands that a shell accepts" {
  files = List.filled_by(20_000, at => "file{at}")
  recipe = cleanup_of(files).rule().recipe
  expect recipe.all(line => line.join(" ").size < 33_000)
  expect recipe.flat_map(line => copy line[2..]) == files
}
