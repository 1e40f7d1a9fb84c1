# Notes

## Open questions
None.

## What must always hold
1. No sheep, building or resident is ever lost or counted twice, whatever is thrown and however.
2. In every chain, each gap is smaller than the one before it.
3. The final map shows the throws that I watched: the same islets, in order, the same gaps apart.
4. However I end the lesson, the pub is in two halves on two islets, and the timetable links them
   with sailings that one ferry could make.
5. The island and angle that I suggest are the ones thrown, and a line that can't be followed throws
   nothing.
6. Nobody acts surprised, and the giants say one word a century.
7. In a window of 80 by 24 or more, I can read all of the register, map and timetable without
   scrolling back.
8. However the pages fall, each row of the register, islet and unthrown island is shown once.
9. A trip finds everyone and everything where the register would put them at that moment, as far
   away as the map says. Its rail adds up to 38 sheep, 18 buildings and 29 residents.
10. Trips change nothing. With the same seed and suggestions, the throws, register, map and timetable
    are the same, whatever trips come between. A line that asks for a trip never throws.
11. Nobody on a trip is surprised, and the giants say nothing during one.
12. A lesson that's given with `--flatsay` throws Flatsay at that angle, and the giants' other choices
    are as they would have been without it, given the same suggestions.
13. While `Which one` is open, a line that fits any listed name never throws.
14. On a terminal, neither a bare Enter nor an unfinished line changes what happens at a prompt, if it
    was typed during a throw, a trip or a page, whatever the pauses.
15. However the lesson ends, it leaves the terminal as it found it.
16. The map always draws the ferry's line between the halves of the pub.

## Other rules
- Frames are whole lines, and the program never takes over the screen. No key takes effect before
  Enter, apart from the terminal's own, such as Backspace, Ctrl-C and Ctrl-D.
- An island has six lots, and each bounce leaves the sternmost behind. When the next skip would be
  under 4 miles, all that's still aboard settles as one islet, named after its first lot.
- An island that lands without a bounce keeps its own name.
- Left to themselves, the giants throw Flatsay at 18° to 25°, and the others at 12° to 34°.
- `--flatsay` takes a whole number from 15 to 32, with no unit. Any other value, or none, is a wrong
  option, and the message gives that range.
- Knobble is too pointed to throw, and an islet can't be thrown again.
- The prompt waits for as long as it takes, and returns after a remark or a trip.
- There's a prompt after the fourth throw too. Enter, `map`, a word that counts as either, or the end
  of the input closes the lesson. A suggestion gets "There is nothing left to erode.", and any other
  line its usual answer, even one with Knobble or with an angle that can't be thrown.
- On a terminal, a bare Enter during a throw or a trip is ignored, whatever the pauses. So is one at
  a prompt that was answered ahead. Any other line that's typed then answers the next prompt, unless
  that's a page's.
- Text that has had no Enter by the end of a throw, a trip or a page is dropped, and wiped from below
  the board. That goes for text that Ctrl-D has followed, and for the last page.
- For early typing, "on a terminal" means that the input and the output both are.
- A line that's only partly understood is refused whole, and what was typed is never printed back.
- In a suggestion, commas, degree signs, a stop after a word, and words such as "throw" and "please"
  are ignored. By themselves, "throw", "skip", "erode", "try", "continue", "next" and "go" count as
  Enter, a `.`, `?` or `!` means `help`, and the rest are refused.
- `deg`, `degree` or `degrees` straight after a number, in either case, is read as if a space came
  between.
- `end`, `quit`, `q` and `exit` mean `map`, so every lesson that isn't interrupted closes on the map.
  Islands that weren't thrown are on it as "not yet eroded".
- The map's miles are measured eastward, a column to a mile. Each islet has its own row so that its
  label fits, and north and south aren't to scale.
- An islet is drawn on the map with the symbol of its first lot, so Skillet in one piece shows as
  grass. Only the register lists all that's on it.
- Each page of the ending fits the window as it is when that page begins, with a line for the prompt
  and one for the cursor. A window under 24 rows gets the pages of a 24-row one.
- The register comes first, and the map starts a new page. Either is a single page if it fits.
  Otherwise, each of its pages but the last has "Continued" on its bottom rail.
- Each register page has the column heads. A place's rows stay together, and the totals come last.
- Each map page has the ruler and the key, and a chain is never split. The pages go from north to
  south, except that Flatsay's chain comes last, with the whole timetable below it.
- Every page but the last is followed by "Enter to turn the page.", and waits. Any line turns one
  page and throws nothing. Lines that were typed before that prompt appeared are dropped.
- What's typed while a page is being written is wiped from it, unless the terminal is too plain to
  move its cursor.
- After `map` at that prompt, or the end of the input at any time, the remaining pages follow with
  no prompts between them.
- Each half of the pub counts as half a building.
- Close-ups show only people who are still in the air.
- A line asks for a trip only if it begins with the words for one, apart from "the" and "please". If
  it mentions giants, it gets the answer about sea stacks.
- A name is looked for in one thing at a time, so "Morag Dougal" finds nothing. Punctuation and "the"
  are ignored in the register too. A mark that's typed may stand for a space or for nothing, so
  "Dr.Rendall" and "light-house" are both found.
- An answer to `Which one` is read from the start of a listed name, so `pub` isn't one for Left Pub.
  It wins over any other reading of the line, so `do` visits Doily if that's listed.
- First letters that fit several listed names get the same question again, and so does a line that
  isn't on the syllabus, after its refusal. Any other line closes the question, even `help` or a bad
  angle.
- A trip's crossing shows and names the chain's nearer islets, and none beyond. Knobble and unthrown
  islands have no crossing, and a thrown island has one even if it's in one piece.
- Each of the 25 rows has its own scene, with its building or pitch, an `@` for each of its sheep, its
  residents by name, and nobody else. The ground ends in the sea only where the place does.
- A scene's caption blames erosion, and changes once its island has been thrown. The cricketers are
  only parted if their pitch is. Miss Pym's post goes by hand on her own islet, and by sea to any
  other.
- Every board of a trip has `FIELD TRIP` and the register's year on its top rail, and counts the whole
  place on its bottom rail. One resident, one building and half a building take the singular.
- A trip starts on a washed board, and leaves no smears on the next throw. A scene's still has no
  smears from the scene before it.
- Without animation, a crossing and each scene get one still. At the usual pauses, a trip to one row
  takes 30 seconds at most, with animation or without.
- Without animation, each picture stays up for 4 seconds, and 45 ms for each character of its caption.
- The exit code is 0 after the map, 1 if the input can't be read, 2 for a wrong option or a window
  that's too narrow, 101 if the output can't be written, and 141 if its pipe is closed.
