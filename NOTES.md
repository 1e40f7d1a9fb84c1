# Notes

## What must always hold
1. No sheep, building or resident is ever lost or counted twice, whatever is thrown and however.
2. In every chain, each gap is smaller than the one before it.
3. The final map shows the throws that I watched: the same islets, in order, the same gaps apart.
4. However I end the lesson, the pub is in two halves on two islets. The map draws the ferry's line
   between them, and the timetable links them with sailings that one ferry could make.
5. The island and angle that I suggest are the ones thrown. A line throws nothing if it can't be
   followed, if it asks for a trip, or if it fits any listed name while `Which one` is open.
6. Nobody acts surprised, in a throw or on a trip. The giants say one word a century, and nothing
   during a trip.
7. However the pages fall, each row of the register, islet and unthrown island is shown once. In a
   window of 80 by 24 or more, I can read them all, and the timetable, without scrolling back.
8. A trip finds everyone and everything where the register would put them at that moment, as far
   away as the map says. Its rail adds up to 38 sheep, 18 buildings and 29 residents.
9. Trips change nothing. With the same seed and suggestions, the throws, register, map and timetable
   are the same, whatever trips come between.
10. A lesson that's given with `--flatsay` throws Flatsay at that angle, and the giants' other choices
    are as they would have been without it, given the same suggestions.
11. On a terminal, neither a bare Enter nor an unfinished line changes what happens at a prompt, if it
    was typed during a throw, a trip or a page, whatever the pauses.
12. However the lesson ends, it leaves the terminal as it found it.

## Other rules

### Throws
- An island has six lots, and each half of the pub counts as half a building. Knobble is too pointed
  to throw, and an islet can't be thrown again.
- Close-ups show only people who are still in the air.
- Without animation, each picture stays up for 4 seconds, and 45 ms for each character of its caption.

### What's typed at a prompt
- The prompt waits for as long as it takes, and returns after a remark or a trip. No key takes effect
  before Enter, apart from the terminal's own, such as Backspace, Ctrl-C and Ctrl-D.
- A line that's only partly understood is refused whole, and what was typed is never printed back.
- In a suggestion, commas, degree signs, a stop after a word, and words such as "throw" and "please"
  are ignored. So is `deg`, `degree` or `degrees`, in either case, even straight after a number. By
  themselves, "throw", "skip", "erode", "try", "continue", "next" and "go" count as Enter, a `.`, `?`
  or `!` means `help`, and the rest are refused.
- `end`, `quit`, `q` and `exit` mean `map`, so every lesson that isn't interrupted closes on the map.
- After the fourth throw, a suggestion gets "There is nothing left to erode." A line with Knobble, or
  with an angle that can't be thrown, gets its usual answer.

### What's typed early
- A whole line that's typed ahead answers the next prompt, unless that's a page's, which drops it. A
  bare Enter is ignored at a prompt that was answered ahead, as it is during a throw.
- Text that has had no Enter is dropped even if Ctrl-D has followed it, and even after the last page.
  It's wiped from below the board, and anything that's typed during a page is wiped from the page,
  unless the terminal is too plain to move its cursor.

### Field trips
- A line asks for a trip only if it begins with the words for one, apart from "the" and "please". If
  it mentions giants, it gets the answer about sea stacks.
- A name is looked for in one thing at a time, so "Morag Dougal" finds nothing. Punctuation and "the"
  are ignored in the register too. A mark that's typed may stand for a space or for nothing, so
  "Dr.Rendall" and "light-house" are both found.
- An answer to `Which one` is read from the start of a listed name, so `pub` isn't one for Left Pub.
  It wins over any other reading of the line, so `do` visits Doily if that's listed.
- A crossing shows and names the chain's nearer islets, and none beyond. A thrown island has one even
  if it's in one piece.
- Each of the 25 rows has its own scene, with its building or pitch, its residents by name, and nobody
  else. The ground ends in the sea only where the place does.
- A scene's caption blames erosion, and changes once its island has been thrown. The cricketers are
  only parted if their pitch is. Miss Pym's post goes by hand on her own islet, and by sea to any
  other.
- Every board of a trip has `FIELD TRIP` and the register's year on its top rail. On its bottom rail,
  one resident, one building and half a building take the singular.
- A trip starts on a washed board, and leaves no smears on the next throw. A scene's still has no
  smears from the scene before it.
- Without animation, a crossing and each scene get one still. At the usual pauses, a trip to one row
  takes 30 seconds at most, with animation or without.

### The register and the map
- The map's miles are measured eastward, a column to a mile. Each islet has its own row so that its
  label fits, and north and south aren't to scale. Islands that weren't thrown are "not yet eroded".
- An islet is drawn with the symbol of its first lot, so Skillet in one piece shows as grass.
- Each page fits the window as it is when that page begins, with a line for the prompt and one for
  the cursor.
- The register comes first, and the map starts a new page. Either is a single page if it fits.
  Otherwise, each of its pages but the last has "Continued" on its bottom rail.
- Each register page has the column heads. A place's rows stay together, and the totals come last.
- Each map page has the ruler and the key, and a chain is never split. The pages go from north to
  south, except that Flatsay's chain comes last, with the whole timetable below it.
- Every page but the last is followed by "Enter to turn the page.", and the line that turns it throws
  nothing. After `map` there, or the end of the input at any time, that prompt isn't printed again.

### Options and exit codes
- `--flatsay` takes no unit. If its value is wrong or missing, the message gives the range.
- The exit code is 0 after the map, 1 if the input can't be read, 2 for a wrong option or a window
  that's too narrow, 101 if the output can't be written, and 141 if its pipe is closed.
