# Notes

## Open questions
- A window that's narrowed to under 80 columns during the lesson "behaves as today", but on a
  terminal the ending comes in pages. No page could fit such a window, so if it's still that narrow
  when the ending begins, the ending isn't paged. It could wait at each page all the same.

## What must always hold
1. No sheep, building or resident is ever lost or counted twice, whatever is thrown and however.
2. In every chain, each gap is smaller than the one before it.
3. The final map shows the throws that I watched: the same islets, in order, the same gaps apart.
4. However I end the lesson, the pub is in two halves on two islets, and the timetable links them
   with sailings that one ferry could make.
5. The island and angle that I suggest are the ones thrown, and a line that can't be followed throws
   nothing.
6. Nobody acts surprised, and the giants say one word a century.
7. In a window of 80 by 24 or more, I can read all of the register, map and timetable without
   scrolling back.
8. However the pages fall, each row of the register, islet and unthrown island is shown once.

## Other rules
- Frames are whole lines. The program never reads single keys or takes over the screen.
- An island has six lots, and each bounce leaves the sternmost behind. When the next skip would be
  under 4 miles, all that's still aboard settles as one islet, named after its first lot.
- An island that lands without a bounce keeps its own name.
- Left to themselves, the giants throw Flatsay at 18° to 25°, and the others at 12° to 34°.
- Knobble is too pointed to throw, and an islet can't be thrown again.
- The prompt waits for as long as it takes. After the fourth throw there's none, and the map follows.
- On a terminal, a bare Enter during a throw is ignored. Any other line that's typed then answers the
  next prompt for a suggestion, if there is one.
- A line that's only partly understood is refused whole, and what was typed is never printed back.
- In a suggestion, commas, degree signs, a stop after a word, and words such as "throw" and "please"
  are ignored. By themselves, "throw", "skip", "erode", "try", "continue", "next" and "go" count as
  Enter, a `.`, `?` or `!` means `help`, and the rest are refused.
- `deg`, `degree` or `degrees` straight after a number, in either case, is read as if a space came
  between.
- `end`, `quit`, `q` and `exit` mean `map`, so every lesson that isn't interrupted closes on the map.
  Islands that weren't thrown are on it as "not yet eroded".
- The map's miles are measured eastward, a column to a mile. Each islet has its own row so that its
  label fits, and north and south aren't to scale.
- An islet is drawn on the map with the symbol of its first lot, so Skillet in one piece shows as
  grass. Only the register lists all that's on it.
- Each page of the ending fits the window as it is when that page begins, with a line for the prompt
  and one for the cursor. A window under 24 rows gets the pages of a 24-row one.
- The register comes first, and the map starts a new page. Either is a single page if it fits.
  Otherwise, each of its pages but the last has "Continued" on its bottom rail.
- Each register page has the column heads. A place's rows stay together, and the totals come last.
- Each map page has the ruler and the key, and a chain is never split. The pages go from north to
  south, except that Flatsay's chain comes last, with the whole timetable below it.
- Every page but the last is followed by "Enter to turn the page.", and waits. Any line turns one
  page and throws nothing. Lines that were typed before that prompt appeared are dropped.
- What's typed while a page is being written is wiped from it, unless the terminal is too plain to
  move its cursor.
- After `map` at that prompt, or the end of the input at any time, the remaining pages follow with
  no prompts between them.
- Each half of the pub counts as half a building.
- Close-ups show only people who are still in the air.
- Without animation, each picture stays up for 4 seconds, and 45 ms for each character of its caption.
- The exit code is 0 after the map, 1 if the input can't be read, 2 for a wrong option or a window
  that's too narrow, 101 if the output can't be written, and 141 if its pipe is closed.
