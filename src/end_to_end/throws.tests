// What the lecturer and the giants say during a throw.
import server/scenarios
import ../helpers
import ../main { transcript }
import ../skipping { Angle }
import ./reading { boards, caption_of }

with scenarios

test "the giants' word goes by the century, and by how well the island skipped" {
  (options, typed, words) = each(
    ("--flatsay 20", "skillet 80\ndoily 30\nbannock 20\n", "Six. Slipped. Hm. Pub?"),
    ("", "doily 20\nskillet 80\nbannock 80\n", "Nice. Wrist. Plop. Pub?"),
  )
  quotes = transcript(typed, seed: 7, options: options).split_text("“").list()
  expect quotes[1..].map(quote => "{quote.cut_text("”").0}").join(" ") == words
}

test "the caption of a launch ends with a remark on how steep it is" {
  (angle, remark) = each(
    (11, "the hat off a lobsterman."),
    (12, "with the naked eye."),
    (29, "with the naked eye."),
    (30, "in the weather."),
    (57, "in the weather."),
    (58, "It seldom lasts."),
  )
  captions = boards(transcript("doily {angle}\nmap\n", seed: 7)).map(board => caption_of(board))
  launch = captions.first_where(caption => caption.contains("Doily begins to wear"))
    else panic("no launch")
  expect launch.trim().ends_with(remark)
}

test "nobody acts surprised" (angle: Angle, seed: Int) {
  set_time_limit(120s)
  helpers.expect_calm(transcript("Giants!\nwow!\nknobble\nhelp\n0\nflatsay\n{angle}\n", seed))
}
