fn marks(picture: Picture) -> Int { picture.rows.sum(row => row.count(cell => cell is not none)) }

fn scribble() -> Picture {
  var picture = Picture.new(picture_height)
  for y in 0..10 { picture.write(0, y, "#".repeat(20), :white) }
  picture
}

test "about half of an old picture lingers, and then fades away" {
  var board = Board.new(each(1, 2, 3))
  expect board.redraw(scribble()) == scribble()
  expect 70 < marks(board.redraw(Picture.new(picture_height))) < 130

  for _ in 0..10 { _ = board.redraw(Picture.new(picture_height)) }
  expect 0 < marks(board.redraw(Picture.new(picture_height))) < 50

  for _ in 0..longest_smear { _ = board.redraw(Picture.new(picture_height)) }
  expect marks(board.redraw(Picture.new(picture_height))) == 0
}

test "a smear never covers fresh chalk" {
  var board = Board.new(1), picture = Picture.new(picture_height)
  _ = board.redraw(scribble())
  picture.write(0, 3, "gradual erosion", :yellow)
  expect board.redraw(picture).rows[3][..15] == picture.rows[3][..15]
}

test "the board fits 80 by 24, with room for a prompt" {
  frame = Frame {
    heading: "Fig. 1",
    picture: scribble(),
    caption: "Good morning.",
    footing: "38 sheep",
    hold: 1s,
    is_still: true,
  }

  expect frame.rows().size == 22
  expect frame.rows().all(row => row.size == 80)
  expect chalk.plain(frame.rows()[18]).contains("Good morning.")
}
