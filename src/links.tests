// Each line is a job, written as "outputs: inputs".
fn jobs_of(lines: [Str]) -> List<Job> {
  List.filled_by(lines.size, index => {
    (outputs, inputs) = lines[index].cut(':')
    Job {
      id: StepId { index, name: "make {outputs}" },
      inputs: (inputs else "").words().map(word => "{word}"),
      outputs: outputs.words().map(word => "{word}"),
      words: ["true"],
    }
  })
}

fn verdict(lines: [Str]) -> Text {
  _ = check(jobs_of(lines)) catch problem { return "{problem}" }
  "ok"
}

expect verdict([]) == "ok"
expect verdict(["d: b c", "b: a", "c: a", "a: source"]) == "ok"

expect verdict(["a b:", "c:", "d b:"])
  == "b is written by both step 0 (make a b) and step 2 (make d b)"

expect verdict(["a: a"]) == "cycle: step 0 (make a) needs a from step 0 (make a)"

test "a cycle's report leaves out the steps that only wait for it" {
  expect verdict(["z: a", "a: source c", "b c: a"])
    == "cycle: step 1 (make a) needs c from step 2 (make b c) needs a from step 1 (make a)"
}

test "a folder can't stand for the files in it, if either is an output" {
  expect check(jobs_of(["site/a/b:", "site.tar: site"])) fails :file_is_folder("site", "site/a/b")
  expect check(jobs_of(["lib:", "a.o: lib/x/a.c"])) fails :file_is_folder("lib", "lib/x/a.c")
  expect check(jobs_of(["app/a.o:", "app:"])) fails :file_is_folder("app", "app/a.o")
  expect verdict(["src.tar: src src/a.c", "src2/b:"]) == "ok"
}

// The model runs whichever jobs have all of their inputs, until none is left that can run.
fn can_all_run(jobs: [Job]) -> Bool {
  var waiting = copy jobs
  while waiting.find_where(job => not waiting.any(other => feeds(other, job))) is some(ready) {
    _ = waiting.remove(ready)
  }

  waiting.is_empty()
}

fn feeds(producer: Job, consumer: Job) -> Bool {
  consumer.inputs.any(input => producer.outputs.has(input))
}

test "every way to link four jobs is refused exactly if they can't all run" {
  for edges in 0..1 << 16 {
    lines = List.filled_by(4, job => {
      reads = List.filled_by(4, other => if ((edges >> (job * 4 + other)) & 1) == 1 {
        "f{other}"
      } else {
        "source"
      })

      "f{job}: {reads.join(" ")}"
    })

    jobs = jobs_of(lines.map(line => line[..]))
    _ = check(jobs) catch problem {
      :cycle(links) = problem else panic("{problem}")
      expect not can_all_run(jobs) and not links.is_empty()
      expect Set.of(links.map(link => link.step.index)).size == links.size
      for at, link in links {
        expect jobs[link.step.index].inputs.has(link.needs)
        expect jobs[links[(at + 1) % links.size].step.index].outputs.has(link.needs)
      }

      continue
    }

    expect can_all_run(jobs)
  }
}

type Role = unused | input | output

test "a name and one inside it are refused exactly if both are used and one is an output" {
  files: List<Text> = ["a", "a/b", "a/b/c", "ab", "a/bc"]
  roles = [each(Role.all), each(Role.all), each(Role.all), each(Role.all), each(Role.all)]
  var lines = List<Text>(), is_nested = false
  for at, file in files {
    match roles[at] {
      :unused => continue
      :input => lines.push("reader{at}: {file}")
      :output => lines.push("{file}:")
    }

    for other, inner in files {
      has_output = roles[at] is :output or roles[other] is :output
      if has_output and roles[other] is not :unused and inner.starts_with("{file}/") {
        is_nested = true
      }
    }
  }

  jobs = jobs_of(lines.map(line => line[..]))
  if is_nested {
    expect check(jobs) fails :file_is_folder(_, _)
  } else {
    expect check(jobs) succeeds
  }
}
