// Finds a name that the class has typed, whatever its case and punctuation.
import unicode

// A word is joined if only punctuation comes between it and the one before, as in "Dr.Rendall" or
// "light-house". That may stand for a space or for nothing.
pub data Word { letters: Text, is_joined: Bool }

// Leaves out "the" and "please".
pub fn words_in(line: Str) -> List<Word> {
  var words = List<Word>()
  for chunk in line.lower_ascii().words() {
    pieces = unicode.split_where(chunk, c => not unicode.is_letter(c) and not unicode.is_digit(c))
    for at, letters in pieces.filter(piece => piece is not "" | "the" | "please") {
      words.push(Word { letters, is_joined: at > 0 })
    }
  }

  words
}

fn begins(name: [Word], phrase: Str) -> Bool {
  var rest = phrase
  for at, word in name {
    if at > 0 and not word.is_joined and not rest.starts_with(" ") { return false }
    rest = rest.trim_start().strip_prefix(word.letters) else return false
  }

  true
}

fn printed_words(phrase: Str) -> List<Text> {
  words_in(phrase.replace("'", "")).map(word => word.letters)
}

// Whether the name is all of a phrase from the register, or its first letters.
pub fn is_start_of(name: [Word], phrase: Str) -> Bool {
  not name.is_empty() and begins(name, printed_words(phrase).join(" "))
}

// Whether the name appears in a phrase from the register, starting at one of its words.
pub fn appears_in(name: [Word], phrase: Str) -> Bool {
  if name.is_empty() { return false }

  words = printed_words(phrase)
  for first in 0..words.size {
    if begins(name, words[first..].join(" ")) { return true }
  }

  false
}

fn finds(typed: Str, phrase: Str) -> Bool { appears_in(words_in(typed), phrase) }

test "a name starts at a word, and may stop anywhere" {
  phrase = "the left half of the pub"
  expect finds(each("l", "left", "half of the p", "pub", "the left half of the pub"), phrase)
  expect not finds(each("eft", "ub", "left pub", "le half", "lefthalf", "pubs", "pub 2"), phrase)
}

test "case, punctuation, \"the\" and \"please\" are ignored" {
  expect finds(each("DR. RENDALL?", "Dr.Rendall", "“dr, the rendall”… please"), "Dr Rendall")
  expect finds(each("gunn's end", "Gunn’s End", "gunns  end"), "Gunn's End")
  expect finds("light-house", "the lighthouse") and not finds("light house", "the lighthouse")
  expect finds("sheep gerald", "one sheep (Gerald)")
}

test "nothing is found by no name, or by the end of a word" {
  expect not finds(each("", " ?", "the", "please", "th", "s", "énd"), "the bowler's end")
}
