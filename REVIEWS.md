# Reviews

## 2027-01-06, at 43c18f4

One small bug, on a terminal. Every example uses `--seed 7`.

### Bug: a half-typed line vanishes from the screen, but is still obeyed
On an 80 by 24 terminal, type `doily 4` during Flatsay's throw, without Enter. It shows under the
board until the prompt is written over it. The prompt then waits on an empty line.

| Then | The right answer | What the program did |
|-|-|-|
| Press Enter. | The giants choose, as the prompt and README.md say: Bannock at 31°. | It threw Doily at 4°, for good. |
| Type `doily 45` afresh. | Doily is thrown at 45°, by rule 5 in NOTES.md. | Under a line that reads `doily 45`, it said "Erosion takes place at a whole number of degrees, from 1 to 89." |

Likewise, `2` during the throw and `5` at the prompt shows `5` and throws at 25°. It would be just
as right to obey the earlier text if it were still in view: the line that's obeyed should be the one
that's shown.

The pages have it too. Type `map`, and then `q` without Enter while the register's first page is
written. The `q` is wiped. Enter at "Enter to turn the page." should turn one page, but all the rest
were written with no wait, so the register scrolled away (rule 7).

### For the owner to decide
These follow the rules as written, but a user could be caught out.
1. **`--flatsay` can change what the same typed lines throw.** The ticket says that it doesn't, but
   it also makes a listed name a trip, and the list depends on Flatsay's angle. NOTES.md gives the
   case of `s`, and it happens with a whole name too. Pipe in `visit end` and `skillet`. Without the
   option, the later throws are Skillet 18°, Doily 34° and Bannock 32°. With `--flatsay 20`, the
   lecturer asks `Which one: Gunn's End, Skillet?`, and they're Bannock 31°, Doily 34° and
   Skillet 13°. Asking again after letters that fit two names wouldn't settle this one.
2. **A try at answering `Which one` can throw.** After `where are the sheep`, `s` fits Second Post
   and Skillet, and throws Skillet. The slip `banock` is refused and closes the question, so putting
   it right with `bannock` throws Bannock.
3. **`--flatsay` takes only 15 to 32,** though the other islands take 1 to 89. NOTES.md asks this.
4. **At `--flatsay` 15 to 17 and 29 to 32, the map has no ferry line** between the halves of the pub.
   The boat, its label, the 4 miles and the timetable are there.

### Tried, with nothing else wrong
- 180 piped lessons, with every angle for every island, mixed orders and early endings. A separate
  script checked the captions' gaps against the map's labels and ruler, and added up the register.
- In those, 2,198 answers to `Which one`, in mixed case and with "the", "please" and punctuation.
  Each trip had the register's place, sheep and residents and the map's miles, and left the ending
  as it was. Apart from the cases in 1 above, `--flatsay` left the later throws alone.
- About 170 odd lines and answers: signs, decimals, quotes, curly apostrophes, no-break spaces,
  control characters, CR LF and no last newline. Also odd options, and the largest seeds.
- The lesson piped into itself, 2 MB of random bytes, 4 MB lines and 20,000 questions, each in under
  a second. Also input that can't be read, and output that can't be written.
- On a terminal: a question and its answer typed ahead, a second Enter, a line that wraps, Ctrl-D
  within a line and after `Which one`, resizing, stopping and resuming, and the last page with
  Flatsay at 15°, 20° and 32°.
