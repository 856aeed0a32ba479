# Reviews

## 2027-01-07, at 2a1cd75
I called the package from a program of my own, and ran its makefiles with GNU make 4.3.

These found nothing wrong: about 1,500 random projects whose file names mix punctuation, make's keywords and non-ASCII letters, each built, edited and cleaned, with patterns, markers, lists and extra files; 3,000 commands with odd words, compared with what the program got; `make clean all`; chains of symbolic links; and 40,000 steps, a cycle of 100,000, a step with 20,000 outputs, and 1,000 steps that each await 500 files.

### Bugs, worst first
**1. Make accepts a failed step's half-written output after the makefile is generated again.**
- Input: one step is `sh -c 'echo half > out/a; exit 1'`, with the hidden outputs out/a and out/log. Another copies out/a to c. Run `make`, which fails. Drop out/log from the step, write the makefile again, and run `make`.
- Right: the step runs again and fails, since make never succeeds on an output whose step didn't finish (NOTES.md, rule 7).
- Seen: make runs only `cp out/a c` and exits with 0. c holds "half", and `make -q` exits with 0. `make clean` then succeeds, but leaves out/.a.marker.unfinished and out (rule 6).
- The half is also accepted if what's dropped is a dependency list. So it is when the step isn't changed at all: kill a step that has one output, and then add an unrelated step that reads ch9.unfinished.md.

**2. A step whose only output is a symbolic link misses a change to its input.**
- Input: one step is `sh -c 'ln -s "$(cat choice)" theme.css'`, with the hidden inputs choice, dark.css and light.css, and the hidden output theme.css. Another copies theme.css to out/site.css. Build with "dark.css" in choice. Write "light.css" to choice, then edit dark.css, and run `make`.
- Right: the link is made again, and out/site.css is light.css, as it is after a fresh build. Every output is up to date after make succeeds (rule 5).
- Seen: only the copy runs. out/site.css is dark.css, and `make` and `make -q` exit with 0.
- The link also stays wrong if an earlier step rebuilds dark.css in the same make, even when choice was edited last. NOTES.md says how a link is dated, but not that a change can be lost.

**3. `make -n` runs a command that has `$(MAKE)` or `${MAKE}` in a word.**
- Input: `[:word("sed"), :word("s/@MAKE@/$(MAKE)/"), :input("in"), :stdout("o")]`, and `make -n`.
- Right: the command is only printed, and nothing on disk changes. README.md says that such words are just characters.
- Seen: sed runs, and creates o or overwrites a stale one. If the output is out/o in a fresh folder, `make -n` fails with "Directory nonexistent".
- With a slower command of that kind, I killed `make -n` partway. The next `make` used the half-written output and exited with 0 (rule 7).

**4. Cleaning takes minutes when many extra files have the sources' file name.**
- Input: 10,000 steps copy src/N/index.html to out/N/index.html. The extra files are the 10,000 cache/N/index.html, and all are there.
- Right: seconds. It takes 0.6 s if they're called page.html, and the ticket allows 10 s for 20,000 extra files.
- Seen: `make clean` takes 190 s, and 29 s with 4,000. README.md only gives the 2 s for 1,000.

### For the owner to decide
README.md or NOTES.md names each of these gaps. I tried them, and they could hurt a user.

A file is lost without warning:
- One step reads config.h by its absolute path, and another has the output config.h. `make clean` removes the only copy.
- With `cp a b`, where a is a symbolic link to b, `make -B` removes b and then fails.
- `make clean` removes an extra file that's a header named by a dependency list, or that an input links to. It also removes assets/a when a step reads the folder assets by its absolute path, which README.md doesn't spell out.
- A step with the outputs a and b empties the user's a.marker, even if that's given as an extra file.

Make succeeds with a stale or wrong result:
- `cc -MM a.c b.c` writes a list with two rules, and the second is ignored. After an edit to a header that only b.c includes, make has nothing to do.
- A source includes "../gen/v.h", which its step doesn't await. That isn't reported. After an edit to v.in, make renews the header and leaves the program with the old value.
- After a step's command changes from `printf 1` to `printf 2`, make has nothing to do. Only NOTES.md warns of that.
- An input is a symbolic link, and its file is deleted. Make has nothing to do.
- `tar -C out -cf out/p.tar .` packs the flag .p.tar.unfinished into the archive.

These aren't named anywhere:
- If a step writes the makefile and fails, the makefile is gone. If one of that step's sources is missing, `make clean` fails and removes nothing.
- `plan` accepts a clean target with `=` in its name, but `make mode=clean` sets a variable and builds.
