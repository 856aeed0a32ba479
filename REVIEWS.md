# Reviews

## 2027-01-07, at 2a1cd75
I called the package from a program of my own, and ran its makefiles with GNU make 4.3.

These found nothing wrong: about 1,500 random projects whose file names mix punctuation, make's keywords and non-ASCII letters, each built, edited and cleaned, with patterns, markers, lists and extra files; 3,000 commands with odd words, compared with what the program got; `make clean all`; chains of symbolic links; and 40,000 steps, a cycle of 100,000, a step with 20,000 outputs, and 1,000 steps that each await 500 files.

### Bugs, worst first
**1. Make accepts a failed step's half-written output after the makefile is generated again.**
- Input: one step is `sh -c 'echo half > out/a; exit 1'`, with the hidden outputs out/a and out/log. Another copies out/a to c. Run `make`, which fails. Drop out/log from the step, write the makefile again, and run `make`.
- Right: the step runs again and fails, since make never succeeds on an output whose step didn't finish (NOTES.md, rule 7).
- Seen: make runs only `cp out/a c` and exits with 0. c holds "half", and `make -q` exits with 0. `make clean` then succeeds, but leaves out/.a.marker.unfinished and out (rule 6).
- The half is also accepted if what's dropped is a dependency list. So it is when the step isn't changed at all: kill a step that has one output, and then add an unrelated step that reads ch9.unfinished.md.

**2. A step whose only output is a symbolic link misses a change to its input.**
- Input: one step is `sh -c 'ln -s "$(cat choice)" theme.css'`, with the hidden inputs choice, dark.css and light.css, and the hidden output theme.css. Another copies theme.css to out/site.css. Build with "dark.css" in choice. Write "light.css" to choice, then edit dark.css, and run `make`.
- Right: the link is made again, and out/site.css is light.css, as it is after a fresh build. Every output is up to date after make succeeds (rule 5).
- Seen: only the copy runs. out/site.css is dark.css, and `make` and `make -q` exit with 0.
- The link also stays wrong if an earlier step rebuilds dark.css in the same make, even when choice was edited last. NOTES.md says how a link is dated, but not that a change can be lost.

**3. `make -n` runs a command that has `$(MAKE)` or `${MAKE}` in a word.**
- Input: `[:word("sed"), :word("s/@MAKE@/$(MAKE)/"), :input("in"), :stdout("o")]`, and `make -n`.
- Right: the command is only printed, and nothing on disk changes. README.md says that such words are just characters.
- Seen: sed runs, and creates o or overwrites a stale one. If the output is out/o in a fresh folder, `make -n` fails with "Directory nonexistent".
- With a slower command of that kind, I killed `make -n` partway. The next `make` used the half-written output and exited with 0 (rule 7).

**4. Cleaning takes minutes when many extra files have the sources' file name.**
- Input: 10,000 steps copy src/N/index.html to out/N/index.html. The extra files are the 10,000 cache/N/index.html, and all are there.
- Right: seconds. It takes 0.6 s if they're called page.html, and the ticket allows 10 s for 20,000 extra files.
- Seen: `make clean` takes 190 s, and 29 s with 4,000. README.md only gives the 2 s for 1,000.

### For the owner to decide
README.md or NOTES.md names each of these gaps. I tried them, and they could hurt a user.

A file is lost without warning:
- One step reads config.h by its absolute path, and another has the output config.h. `make clean` removes the only copy.
- With `cp a b`, where a is a symbolic link to b, `make -B` removes b and then fails.
- `make clean` removes an extra file that's a header named by a dependency list, or that an input links to. It also removes assets/a when a step reads the folder assets by its absolute path, which README.md doesn't spell out.
- A step with the outputs a and b empties the user's a.marker, even if that's given as an extra file.

Make succeeds with a stale or wrong result:
- `cc -MM a.c b.c` writes a list with two rules, and the second is ignored. After an edit to a header that only b.c includes, make has nothing to do.
- A source includes "../gen/v.h", which its step doesn't await. That isn't reported. After an edit to v.in, make renews the header and leaves the program with the old value.
- After a step's command changes from `printf 1` to `printf 2`, make has nothing to do. Only NOTES.md warns of that.
- An input is a symbolic link, and its file is deleted. Make has nothing to do.
- `tar -C out -cf out/p.tar .` packs the flag .p.tar.unfinished into the archive.

These aren't named anywhere:
- If a step writes the makefile and fails, the makefile is gone. If one of that step's sources is missing, `make clean` fails and removes nothing.
- `plan` accepts a clean target with `=` in its name, but `make mode=clean` sets a variable and builds.

## 2027-01-07, at cdc5452
A second review of the same code, where the first didn't look. Its four bugs are still open, and aren't repeated here. I used a caller of my own, GNU make 4.3 and an 8 MB stack.

These found nothing wrong: 600 random projects with odd names, markers, lists and awaited files, whose builds failed or were killed under mixes of `-i`, `-k`, `-j`, `-B`, `-O`, `-e`, `-n`, `-q` and `SHELL=/bin/bash`, and were then built again and compared with a model; Japanese and Cyrillic headers with the real compiler; programs with names such as `A=b`, `!` and `[[`; a list of 100,000 names; extra files with no steps; and a makefile that's written by a step with a list.

### Bugs, worst first
**1. A step that empties its output's folder and then fails can count as finished.**
- Input: one step is `sh -ec 'rm -rf dist; mkdir dist; echo half > dist/app.js; exit 1'`, with the hidden output dist/app.js. Another copies that to c. Run `make -i`, and then `make`.
- Right: the second make runs the step again and fails, as it does without the `rm` and `mkdir` (NOTES.md, rule 7 and the line on `make -i`). README.md only excepts a command that deletes its flag and is then *killed*.
- Seen: "Nothing to be done", with exit 0. c holds "half", and `make -q` exits with 0.
- It needs no `-i` if the output is a link to a folder. With `rm -rf dist; mkdir dist; ln -s ../assets dist/latest; exit 1`, the first make fails and the second succeeds with nothing to do.

**2. Make crashes once the lists name about 175,000 different files in all.**
- Input: each of 180 folders assets/N has 1,000 files. Each has the step `sh -ec 'echo "$2:" $1/* > $3; : > $2' sh assets/N out/N.pak out/N.d`, with the output out/N.pak and the list out/N.d. Run `make` twice.
- Right: the second has nothing to do, as with 170 folders, where it takes 1.6 s. README.md gives no such limit, and speaks of 100,000 compile steps.
- Seen: the first succeeds. After that, `make` and `make clean all` die of SIGSEGV and print nothing. `make clean` still works, and so does `make` with a 64 MB stack.
- It also crashes with 60,000 compile steps that each list their source and one header of their own, but not with 50,000. I wrote those lists by hand.

**3. `make -e` misses a change to an input that's a symbolic link.**
- Input: the step is `cp l out/b`. Write x and y, link l to x, and run `make`. Then run `ln -sf y l` and `make -e`.
- Right: out/b is a copy of y, as it is after a plain `make` (rule 5, and NOTES.md on a link's date).
- Seen: "Nothing to be done", with exit 0, and out/b is still x.

**4. A source that's dated in the future makes the makefile's own step run again and again.**
- Input: the step is `cp mk.in Makefile`, with the hidden input conf, and mk.in holds the generated text. Build, and then run `touch -d '+3 sec' conf` and `make`.
- Right: the step runs once (rule 5), or make stops and says why, as it does for a listed file that stays gone.
- Seen: the step runs about 700 times, until the clock catches up, and make exits with 0. It also loops if conf is only in the step's list. With an input an hour ahead, `make` and `make clean` both ran until I killed them.
- A makefile written by hand loops in the same way, so the owner may prefer to call this a limit.

### For the owner to decide
README.md allows each of these, but make succeeds with a wrong result in an ordinary setup:
- **One project inside another.** Both makefiles come from this package. In sub, one step writes a.c and a.h, and a second writes lib.a. The outer step is `make -C sub`, with the hidden outputs sub/a.c, sub/a.h and sub/lib.a. Give the build SIGKILL while lib.a is half-written. The next make uses the half, and exits with 0. That's the settled limit on a command that deletes its flag, but here the package's own makefile does it, and the user can't see that. With sub/a.h named first, the step runs again.
- **A precompiled header.** One step compiles src/p.h into gen/p.h.gch, which a `cc -Igen -Isrc -MMD` step awaits. The compiler lists neither file. After an edit to p.h, make renews the .gch, and the program keeps the old value.
- **A link to a folder of headers.** One step links gen/asm to arch/x86 or arch/arm. A compile awaits gen/asm, and lists gen/asm/io.h. After the choice changes, make renews the link, and the program keeps the old header's value. The rule for awaited files allows that, but rule 9 reads as if it didn't.

This one isn't named anywhere: if the environment has `short_name` or `step_number`, the steps' commands get another value. With `short_name=proj make`, it's empty.
