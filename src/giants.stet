// The two giants, who stand knee-deep in the sea. One throws, and the other watches.
import ./chalk { Picture }

pub type Giant = watcher | thrower
pub type Grip = loose | groping | palm_up

// Where a hand is, in columns from the giant's left edge and rows from the top of the board.
pub data Hand { x: Int, y: Int, grip: Grip = :loose }

// An arm with no Hand hangs at the giant's side.
pub data Pose {
  left: Hand? = none,
  right: Hand? = none,
  stoop: Int = 0,  // in rows
  is_blinking: Bool = false,
}

pub const waterline = 13

const watcher_body = `
      (##)
     .-''-.
    //o  o\\
    (| _\ |)
     \ -- /
   .-'-..-'-.
  /    ::    \
    |  ::  |
    |  ::  |
    /      \
   /        \
   '-.-..-.-'
  `

const thrower_body = `
     .-""-.
    /  _  _\
   (|  o  o|
    |    _\|
    \WWW--W/
   .-\WWWW/-.
  /   \WW/   \
    |      |
    |      |
    |==[]==|
    |  __  |
    |_|  |_|
  `

fn draw_limb(edit picture: Picture, from: (Int, Int), to: (Int, Int)) {
  across = to.0 - from.0
  down = to.1 - from.1
  if across.abs() > 2 * down.abs() {
    for step in 0..=across.abs() {
      y = from.1 + (2 * down * step + across.abs()).floor_div(2 * across.abs())
      picture.dot(from.0 + step * across.sign(), y, '=', :white)
    }
  } else if down != 0 {
    stroke = if 2 * across.abs() < down.abs() {
      "||"
    } else if across * down > 0 {
      `\\`
    } else {
      "//"
    }

    for step in 0..=down.abs() {
      picture.write(
        from.0 + across * step / down.abs(),
        from.1 + step * down.sign(),
        stroke,
        :white,
      )
    }
  }
}

// An arm that reaches out drops to the elbow first, and goes on from there.
fn draw_arm(edit picture: Picture, shoulder: (Int, Int), x: Int, hand: Hand) {
  wrist = (x + hand.x, hand.y)
  reach = wrist.0 - shoulder.0
  elbow_y = max(wrist.1, shoulder.1)
  elbow = (shoulder.0 + reach.sign() * min(reach.abs() / 2, elbow_y - shoulder.1), elbow_y)
  draw_limb(edit picture, shoulder, elbow)
  draw_limb(edit picture, elbow, wrist)

  match hand.grip {
    :loose => picture.write(wrist.0 - 1, wrist.1, "(__)", :white)
    :groping => picture.draw(wrist.0 - 1, wrist.1 - 1, "\\||/\n(__)", :white)
    :palm_up => picture.write(wrist.0, wrist.1, `\______,,,/`, :white)
  }
}

pub fn Giant.draw(self, edit picture: Picture, x: Int, pose: Pose) {
  body = match self {
    :watcher => watcher_body
    :thrower => thrower_body
  }

  art = body.replace("o", if pose.is_blinking { "-" } else { "o" })

  // The giant bends at the knees, which takes rows out of the legs.
  lines = art.lines()
  picture.stand(x, waterline - 1, lines[..lines.size - pose.stoop].join("\n"), :white)
  picture.write(x + 2, waterline, "( )", :white)
  picture.write(x + 7, waterline, "( )", :white)
  picture.draw(x + 2, waterline + 1, ": :  : :\n: :  : :\n:__) :__)", :water)

  arm_y = 8 + pose.stoop
  match pose.left {
    some(hand) => draw_arm(edit picture, (x - 1, arm_y), x, hand)
    none => picture.draw(x, arm_y, "|\n|\n(_)", :white)
  }

  match pose.right {
    some(hand) => draw_arm(edit picture, (x + 11, arm_y), x, hand)
    none => picture.draw(x + 9, arm_y, "  |\n  |\n(_)", :white)
  }
}

// They take turns to speak.
pub fn speaker(century: Size) -> Giant {
  if century % 2 == 0 { :watcher } else { :thrower }
}

// All that's said in a century, about a throw that left this many islets.
pub table word(century: Size, islets: Size) -> Str {
  0 | 6     => "Six."
  0 | _     => "Nice."
  1 | 1     => "Slipped."
  1 | 2..=4 => "Wind."
  1 | _     => "Wrist."
  2 | 1     => "Plop."
  2 | 2..=4 => "Hm."
  2 | _     => "Show-off."
  _ | _     => "Pub?"
}

fn drawn(giant: Giant, pose: Pose) -> List<Text> {
  var picture = Picture.new(17)
  giant.draw(edit picture, 0, pose)
  picture.rows.map(row => chalk.plain(row))
}

test "a giant's knees stay at the waterline, even in a stoop" {
  expect drawn(each(Giant.all), Pose { stoop: each(0, 2) })[waterline].contains("( )  ( )")
}

test "an arm reaches all the way to its hand" {
  lines = drawn(:thrower, Pose { right: Hand { x: 24, y: 10, grip: :palm_up } })
  expect lines[10].contains(`==========\______,,,/`)
}
