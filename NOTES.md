# Notes

## Open questions
- The spec wants animation from a program that "reads and prints whole lines". We never read single
  keys or take over the screen. On a terminal each frame is printed as whole lines over the last
  one, and in a pipe the main frames are printed one below another.
- "An angle" could be a compass bearing. We take it as the angle above the water, since that's what
  decides how a stone skips.
- Suggestions come "between throws", so the first throw isn't up to the class. It's always the
  spec's: the lighthouse, eleven sheep, the left half of the pub.

## What must always hold
1. No sheep, building or resident is ever lost or counted twice, whatever is thrown and however.
2. In every chain, each gap is smaller than the one before it.
3. The final map shows the throws that I watched: the same islets, in order, the same gaps apart.
4. However I end the lesson, the pub is in two halves on two islets, and the timetable links them
   with sailings that one ferry could make.
5. The island and angle that I suggest are the ones thrown, and a line that can't be followed throws
   nothing.
6. Nobody acts surprised, and the giants say one word a century.
