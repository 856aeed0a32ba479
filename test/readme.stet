// Runs the first example in README.md as it's shown there, through to the built program.

import io
import ./support/project { Project, with_project }

fn main() { with_project(check) }

fn check(project: Project) {
  [set_up, sources, program, build, printed, ..] = code_blocks(io.read_text("README.md")) else {
    panic("the example should have five blocks")
  }

  // A script starts in the package's folder, and the shell has just left that.
  _ = project.run(`ln -s "$OLDPWD" makerules` + "\n{set_up}{sources}")
  project.write("hello/src/main.stet", program)

  // Stet reports its progress on standard error if it's slow.
  project.check("cd hello; exec 2> /dev/null\n{build}", printed)
  project.wait_for_clock()
  project.check(
    "cd hello; touch greet.c; make; make -s clean; test ! -e app; test ! -e obj",
    "cc -c greet.c -o obj/greet.o\ncc obj/main.o obj/greet.o -o app\n",
  )
}

// The text in each pair of fences, without the line that names its language.
fn code_blocks(page: Str) -> List<Text> {
  var blocks = List<Text>()
  for at, piece in page.split_text("```").list() {
    if at % 2 == 1 {
      blocks.push(piece.cut('\n').1 else panic("a block has no lines"))
    }
  }

  blocks
}
