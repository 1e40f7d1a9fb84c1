// What the register and the map say, and that it's what the class has watched.
import server/scenarios
import ../helpers
import ../islands { Island, Lot, Resident }
import ../main { transcript }
import ../skipping { Angle }
import ./reading { mapped, watched }

with scenarios

// The names in the last column of a line of the register. Some islets have residents' names too.
fn who_column(line: Str) -> List<Text> {
  last = line.trim_suffix("║").trim().split_text("  ").last() else panic("a split has a part")
  last.split_text(", ").map(name => "{name}")
}

test "the register has everyone and everything once, however far the lesson got" (
  angles: [Angle; 3],
) {
  set_time_limit(120s)
  suggestions = angles[..each(0, 1, 3)].map(angle => "{angle}\n").join("")
  printed = transcript("{suggestions}map\n")
  start = printed.find_bytes("THE REGISTER") else panic("no register")
  page = printed[start..].cut_text("╚").0
  names = page.lines().flat_map(line => who_column(line))
  for resident in Resident.all { expect names.count(name => name == resident.title) == 1 }
  for lot in Lot.all { expect page.count("  {lot.contents}  ") == 1 }
  expect page.words().list().join(" ").contains("In all 38 18 29 residents")
}

test "the closing pages are dated a century for each throw" {
  count = each(1..=4)
  printed = transcript("{"\n".repeat(count - 1)}map\n")
  expect printed.contains("THE REGISTER · Year {count}00 ")
  expect printed.contains("TODAY · Year {count}00 ")
}

test "the map has the islets that were watched, at the same miles" (angles: [Angle; 3], seed: Int) {
  set_time_limit(120s)
  printed = transcript("skillet {angles[0]}\ndoily {angles[1]}\nbannock {angles[2]}\n", seed)
  for island in Island.all {
    expect not watched(printed, island).is_empty()
    expect mapped(printed, island) == watched(printed, island)
  }
}

test "a lesson that's ended at once still links the halves of the pub" {
  closing = transcript("map\n", seed: 3).split_text("AS WE FIND THEM").last() else panic("no map")
  expect closing.contains("9 ▒[▒ Left Pub") and closing.contains("= 6 ▒]▒ Right Pub")
  expect closing.contains("6 miles, 36 minutes") and closing.contains("15:00 > 15:36")
  expect closing.count("(not yet eroded)") == 3
}

test "the map has the ferry's line even if the pub's halves are 4 miles apart" {
  (angle, words, mile) = each((15, "= 4", 32), (30, "= 4", 42), (20, "=== 7", 43))
  printed = transcript("map\n", seed: 7, options: "--flatsay {angle}")
  expect printed.contains("ferry \\__/ {words} ▒]▒ Right Pub")
  expect mapped(printed, :flatsay).has((mile, ']'))
}

test "Skillet in one piece is mapped as grass, and each round trip has its cargo" {
  printed = transcript("skillet 80\nmap\n", seed: 7)
  expect printed.contains("10 ▒\"▒ Skillet")

  (_, some(timetable)) = printed.cut_text("Carrying") else panic("no timetable")
  expect timetable.lines()[1..5].map(line => copy helpers.cells(line)[3]) == [
    "pints out, empties back",
    "darts out, scores back",
    "quiz out, answers back",
    "last orders out, Tam back",
  ]
}
