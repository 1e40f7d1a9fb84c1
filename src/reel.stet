// Collects the frames of a film, and times them so that each caption can be read.
import ./board { Frame }
import ./chalk { Picture }

const beat = 110ms

pub type Reel {
  pub readonly frames: List<Frame> = [],
  pub heading: Text = "",
  pub footing: Text = "",
  pub readonly caption: Text = "",
  unread: Duration = 0s,  // How much longer the class needs for the words on the board.
}

pub fn Reel.new() -> Reel { Reel {} }

pub fn reading_time(words: Str) -> Duration { 45ms * words.char_count() }

pub fn Reel.say(edit self, caption: Str) {
  @caption = caption
  @unread = reading_time(caption)
}

fn Reel.push(edit self, take picture: Picture, hold: Duration, is_still: Bool) {
  @frames.push(Frame {
    heading: @heading,
    picture,
    caption: @caption,
    footing: @footing,
    hold,
    is_still,
  })

  @unread -= hold
}

// Adds a frame of movement.
pub fn Reel.add(edit self, take picture: Picture, beats: Int = 1) {
  @push(picture, beat * beats, false)
}

// Adds a frame that stays up until its caption has been read.
pub fn Reel.add_still(edit self, take picture: Picture) {
  @push(picture, max(@unread, 0s) + 1s, true)
}

test "a still waits for what's left of the caption's reading time" {
  var reel = Reel.new()
  reel.say("x".repeat(100))
  reel.add(Picture.new(1), beats: 10)
  reel.add_still(Picture.new(1))
  reel.add_still(Picture.new(1))
  expect reel.frames.map(frame => frame.hold) == [1100ms, 4400ms, 1s]
}
