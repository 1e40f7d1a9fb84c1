// The terms in the lesson's claims, and the rules that take more than one call to state.
part of lesson

spec fn can_follow(sea: Archipelago, suggestion: Suggestion) -> Bool {
  any island: Island {
    (suggestion.island is none or suggestion.island == island)
      and every chain in sea.chains { chain.island != island }
  }
}

spec fn adds_throw(before: Archipelago, after: Archipelago, suggestion: Suggestion) -> Bool {
  count = before.chains.size
  after.chains.size == count + 1
    and after.chains[..count] == before.chains
    and (suggestion.island is none or suggestion.island == after.chains[count].island)
    and match suggestion.angle {
      some(angle) => after.chains[count].angle == angle
      none => 12 <= after.chains[count].angle <= 34
    }
}

// How many of the places in "Which one" a line fits.
fn fits(lesson: Lesson, line: Str) -> Int {
  lesson.listed.count(place => names.is_start_of(names.words_in(line), place))
}

// A line that fits any listed name never throws, ends the lesson or changes the giants' choices.
pub fn answer_is_harmless(take lesson: Lesson, line: Str) -> ProofOnly<Bool> {
  require fits(lesson, line) >= 1
  claim result

  spec before = lesson
  outcome = lesson.answer(lesson.read(line))
  proof_only(
    outcome is :trip(_) | :remark(_)
      and identical(lesson, Lesson { ..before, listed: lesson.listed })
  )
}

// A failed try at an answer changes nothing, so the next line is read just as that one was.
pub fn question_stays_open(take lesson: Lesson, line: Str) -> ProofOnly<Bool> {
  require fits(lesson, line) > 1 or (fits(lesson, line) == 0 and requests.parse(line) is :unclear)
  claim result

  spec before = lesson
  outcome = lesson.answer(lesson.read(line))
  proof_only(outcome is :remark(_) and identical(lesson, before))
}

// Two lessons that differ only in Flatsay's angle, and in the places that they've listed.
spec fn are_in_step(one: Lesson, other: Lesson) -> Bool {
  identical(one.rng, other.rng)
    and one.sea.chains.size == other.sea.chains.size
    and every at in 1..one.sea.chains.size {
      one.sea.chains[at].island == other.sea.chains[at].island
        and one.sea.chains[at].angle == other.sea.chains[at].angle
    }
}

// Choosing Flatsay's angle doesn't disturb the giants. The lessons start in step, and stay so.
pub proof fn lessons_start_in_step(seed: Int, flatsay: OpeningAngle) {
  claim are_in_step(Lesson.new(seed, flatsay), Lesson.new(seed))
}

pub fn lessons_stay_in_step(edit one: Lesson, edit other: Lesson, request: Request) {
  proved require are_in_step(one, other)
  claim are_in_step(one, other)

  prove every island: Island { one.sea.is_whole(island) == other.sea.is_whole(island) }
  prove one.sea.whole_islands() == other.sea.whole_islands()
  _ = one.answer(request)
  _ = other.answer(request)
}
