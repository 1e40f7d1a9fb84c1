# Reviews

## 2027-01-06, at 43c18f4

One small bug, on a terminal. Every example uses `--seed 7`.

### Bug: a half-typed line vanishes from the screen, but is still obeyed
On an 80 by 24 terminal, type `doily 4` during Flatsay's throw, without Enter. It shows under the
board until the prompt is written over it. The prompt then waits on an empty line.

| Then | The right answer | What the program did |
|-|-|-|
| Press Enter. | The giants choose, as the prompt and README.md say: Bannock at 31°. | It threw Doily at 4°, for good. |
| Type `doily 45` afresh. | Doily is thrown at 45°, by rule 5 in NOTES.md. | Under a line that reads `doily 45`, it said "Erosion takes place at a whole number of degrees, from 1 to 89." |

Likewise, `2` during the throw and `5` at the prompt shows `5` and throws at 25°. It would be just
as right to obey the earlier text if it were still in view: the line that's obeyed should be the one
that's shown.

The pages have it too. Type `map`, and then `q` without Enter while the register's first page is
written. The `q` is wiped. Enter at "Enter to turn the page." should turn one page, but all the rest
were written with no wait, so the register scrolled away (rule 7).

### For the owner to decide
These follow the rules as written, but a user could be caught out.
1. **`--flatsay` can change what the same typed lines throw.** The ticket says that it doesn't, but
   it also makes a listed name a trip, and the list depends on Flatsay's angle. NOTES.md gives the
   case of `s`, and it happens with a whole name too. Pipe in `visit end` and `skillet`. Without the
   option, the later throws are Skillet 18°, Doily 34° and Bannock 32°. With `--flatsay 20`, the
   lecturer asks `Which one: Gunn's End, Skillet?`, and they're Bannock 31°, Doily 34° and
   Skillet 13°. Asking again after letters that fit two names wouldn't settle this one.
2. **A try at answering `Which one` can throw.** After `where are the sheep`, `s` fits Second Post
   and Skillet, and throws Skillet. The slip `banock` is refused and closes the question, so putting
   it right with `bannock` throws Bannock.
3. **`--flatsay` takes only 15 to 32,** though the other islands take 1 to 89. NOTES.md asks this.
4. **At `--flatsay` 15 to 17 and 29 to 32, the map has no ferry line** between the halves of the pub.
   The boat, its label, the 4 miles and the timetable are there.

### Tried, with nothing else wrong
- 180 piped lessons, with every angle for every island, mixed orders and early endings. A separate
  script checked the captions' gaps against the map's labels and ruler, and added up the register.
- In those, 2,198 answers to `Which one`, in mixed case and with "the", "please" and punctuation.
  Each trip had the register's place, sheep and residents and the map's miles, and left the ending
  as it was. Apart from the cases in 1 above, `--flatsay` left the later throws alone.
- About 170 odd lines and answers: signs, decimals, quotes, curly apostrophes, no-break spaces,
  control characters, CR LF and no last newline. Also odd options, and the largest seeds.
- The lesson piped into itself, 2 MB of random bytes, 4 MB lines and 20,000 questions, each in under
  a second. Also input that can't be read, and output that can't be written.
- On a terminal: a question and its answer typed ahead, a second Enter, a line that wraps, Ctrl-D
  within a line and after `Which one`, resizing, stopping and resuming, and the last page with
  Flatsay at 15°, 20° and 32°.

## 2027-01-06, again, at cf4fe58

One more small bug, on a terminal. This review looked where the one above didn't, and the code is
the same, so that one's bug is still open. Every example uses `--seed 7`.

### Bug: with `--pauses 0`, Enter during a throw or a trip throws the next island
Run `tmp/main --seed 7 --pauses 0` on an 80 by 24 terminal, and press Enter once while Flatsay's
throw is being drawn, before any prompt has appeared.

- **The right answer:** the first prompt waits, with Bannock, Skillet and Doily still to erode.
  NOTES.md says "On a terminal, a bare Enter during a throw or a trip is ignored", and `--help` allows
  0. That's what happens with `--pauses 1`.
- **What the program did:** it took the Enter as the prompt's answer and threw Bannock at 31°, for
  good. The first prompt that waited said "Still to erode: Skillet, Doily."

It's the same with `--stills` added, and for Enter during the trip `visit gunn`. I saw it in tmux and
on a bare pseudo-terminal. The chance of it depends on the terminal's speed, since this throw is
800 KB of output. It took 0.1 seconds at full speed, and 0.9 seconds at 1 MB a second, where an Enter
after 0.4 seconds threw Bannock.

### For the owner to decide
None of these plainly breaks a rule as it's written.
1. **The refusal of a line that's typed ahead can go unseen.** At 80 by 24, type `doyly` and then `45`
   during Flatsay's throw. "That isn't on the syllabus" is printed, but the next throw scrolls it
   away at once, and that throw is Bannock at 45°.
2. **Miss Pym sends both next doors' post by sea, though the cottage is on her islet.** `visit pym`
   has "Next door, by sea. Next door, by sea." at 18° and 22° to 25°, where the register has the post
   office and the cottage together at Second Post. That's five of the giants' eight opening angles.
3. **With `tmp/main < /dev/null` on a terminal, each Enter leaves a stale row above the board.** After
   three in a 30-row window, there are two top rails. When the input is the terminal, they're wiped.

### Tried, with nothing else wrong
- 4,531 `visit` lines in 12 lessons, with one to four islands thrown: every place, content, resident
  and island, whole and cut short, from each of its words. A separate script worked out each answer
  from the printed register, and checked the list in `Which one`, or the trip's place, scenes and
  residents. The scenes' captions and speeches came out whole.
- 79,757 animated frames, with every angle for every island, half in color and half with `NO_COLOR`.
  Every row was 80 columns wide, and every caption reached the end of a sentence.
- Miss Pym's scene and the timetable's distance at each `--flatsay` angle.
- `TERM` unset, `dumb`, `vt100`, `linux`, `screen` and `xterm`, each with and without `--color`, and
  `NO_COLOR` set and empty. Also a window of unknown size, and very large `--pauses`.
- Ctrl-D during a throw and at a prompt, an interrupt during a throw, typed input with piped output,
  and piped input with a terminal's output.
