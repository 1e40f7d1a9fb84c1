// The course of the lesson: what's thrown next, and what's said to the class in between.
part lesson_proofs

import random
import ./archipelago { Archipelago, OpeningAngle }
import ./islands { Island }
import ./names { Word }
import ./requests { Request, Suggestion }
import ./skipping { Angle }
import ./trips { Trip }

// `listed` has the places in "Which one" while that question is open, and is empty otherwise. The
// question stays open through any number of lines that fit several of them or aren't understood.
// Any other line closes it, whether or not it's an answer.
pub type Lesson { pub readonly sea: Archipelago, rng: random.Rng, listed: List<Text> = [] }

// A remark is a list of things to say, each on a new line, as a prompt is.
pub type Outcome = thrown | trip(Trip) | finished | remark(List<Text>)

pub fn Lesson.new(seed: Int, flatsay: OpeningAngle? = none) -> Lesson {
  claim result.sea.chains.size == 1
  claim match flatsay {
    some(angle) => result.sea.chains[0].angle == angle
    none => 18 <= result.sea.chains[0].angle <= 25
  }

  // The giants pick an angle even if it isn't used, so that their later choices stay the same.
  var rng = random.new(seed)
  their_angle: OpeningAngle = rng.between(18, 25)
  Lesson { sea: Archipelago.new(flatsay else their_angle), rng }
}

pub fn Lesson.is_over(self) -> Bool {
  claim result == every island: Island {
    any chain in @sea.chains { chain.island == island }
  }

  @sea.whole_islands().is_empty()
}

pub fn Lesson.prompt(self) -> List<Text> {
  if @is_over() {
    return ["Nothing is left to erode. Type \"visit\" and a name, or Enter for the map."]
  }

  titles = @sea.whole_islands().map(island => island.title)
  [
    "Still to erode: {titles.join(", ")}. Any suggestions?",
    "Type \"{titles[0]} 30\", \"visit NAME\" for a trip, Enter to go on, or \"map\" to end.",
  ]
}

fn Lesson.follow(edit self, suggestion: Suggestion) -> Outcome {
  if @is_over() {
    return if suggestion == Suggestion {} {
      :finished
    } else {
      :remark(["There is nothing left to erode."])
    }
  }

  if suggestion.island is some(named) and not @sea.is_whole(named) {
    return :remark(["{named.title} has been eroded already. It doesn't grow back."])
  }

  whole = @sea.whole_islands()
  island = suggestion.island else whole[@rng.below(whole.size)]

  // The giants are good at this, but not perfect.
  angle: Angle = suggestion.angle else @rng.between(12, 34)
  @sea.throw(island, angle)
  :thrown
}

fn Lesson.question(self) -> Text { "Which one: {@listed.join(", ")}?" }

fn Lesson.visit(edit self, name: [Word]) -> Outcome {
  match trips.look_up(@sea, name) {
    :found(trip) => :trip(trip)
    :several(places) => {
      @listed = places
      :remark([@question()])
    }
    :missing => :remark(["That isn't in the register. A place, a building or a resident, please."])
  }
}

// An answer to "Which one" wins over any other reading of a line.
pub fn Lesson.read(self, line: Str) -> Request {
  requests.parse_answer(line, @listed) else requests.parse(line)
}

pub fn Lesson.answer(edit self, request: Request) -> Outcome {
  // A suggestion is followed exactly when its island is still there to throw.
  claim (result is :thrown) == (request is :throw(suggestion) and can_follow(old @sea, suggestion))
  claim if result is :thrown {
    request is :throw(suggestion) and adds_throw(old @sea, @sea, suggestion)
  } else {
    @sea.chains == (old @sea).chains
  }

  // Asking for a trip changes neither the sea nor what the giants will choose.
  claim if request is :visit(_) { identical(self, Lesson { ..old self, listed: @listed }) }

  // Only asking for the map ends the lesson early. Once nothing is left to throw, so does Enter.
  claim (result is :finished)
    == (request is :finish or (request == :throw(Suggestion {}) and (old self).is_over()))

  // "Which one" stays open for just as long as the lines after it are ambiguous or unclear.
  claim match request {
    :visit(name) if trips.look_up(old @sea, name) is :several(places) => @listed == places
    :ambiguous | :unclear => @listed == old @listed
    else => @listed.is_empty()
  }

  if request is not :ambiguous | :unclear { @listed.clear() }
  match request {
    :throw(suggestion) => @follow(suggestion)
    :visit(name) => @visit(name)
    :finish => :finished
    :help => :remark([help])
    :knobble => :remark(["Knobble is the wrong shape for erosion. It would go straight in."])
    :giants => :remark(["Sea stacks. We have been over this."])
    :bad_angle => :remark(["Erosion takes place at a whole number of degrees, from 1 to 89."])
    :ambiguous => :remark([@question()])
    :unclear if @listed.is_empty() => :remark([refusal])
    :unclear => :remark([refusal, @question()])
  }
}

const refusal = "That isn't on the syllabus. One island, one angle, or both, please."

const help = "Name an island, an angle from 1 to 89, or both, and nature will do the rest. Islands erode best at about 20°, with the forefinger along the coast. For a field trip, type \"visit\" or \"where is\", and a place, a building or a resident."
