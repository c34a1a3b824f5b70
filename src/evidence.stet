// Decides whether the evidence for a match is convincing.
import ./contents { Percent }
import ./resemblance { NameMatch }

// Where a folder is, compared with the template folder that it may be.
pub table Position | points: Int | description: Str {
  usual            | 10          | "usual position"
  nearby           | 5           | "nearby position"  // higher up the same path, or inside it
  elsewhere        | 0           | "different position"
}

pub data Evidence { name: NameMatch, position: Position, contents: Percent? }

// An empty folder gets a few points, so that its name can still decide.
const points_if_empty = 15

pub const score_to_move = 50
const score_to_merge = 60

// How far a match has to be ahead of the next best.
pub const margin = 10

// The part of the score that doesn't depend on where the folder is.
pub fn Evidence.likeness(self) -> Int {
  @name.points + if @contents is some(percent) { percent / 2 } else { points_if_empty }
}

pub fn Evidence.score(self) -> Int {
  claim 0 <= result <= 100

  @likeness() + @position.points
}

pub table Doubt | description: Str {
  weak          | "the match is too weak"
  torn          | "it fits another template folder about as well"
  contested     | "another folder has as good a claim to that place"
}

// It has half of the points. A folder with a name of its own has to be in the right area, and hold
// the right things.
pub spec fn Evidence.is_strong(self) -> Bool {
  @score() >= 50
    and if @name is :different {
      @position is not :elsewhere and @contents is some(percent) and percent >= 80
    }
}

pub spec fn Evidence.leads(self, other: Evidence) -> Bool { @score() >= other.score() + 10 }

// A merge is hard to undo, so it takes more points, and a like name in the right area.
pub spec fn Evidence.outweighs_rival(self) -> Bool {
  @score() >= 60 and @name is :same | :nearly and @position is not :elsewhere
}

// Returns none if `best` is convincing. `others` is the evidence for each other template folder.
// `has_rival` says whether another of the branch's folders is, or may be, the template folder.
pub fn doubt(best: Evidence, others: [Evidence], has_rival: Bool) -> Doubt? {
  claim if result is none {
    best.is_strong() and every other in others { best.leads(other) }
  }

  claim if result is none and has_rival { best.outweighs_rival() }

  // A name alone never moves a folder that holds quite different things.
  claim if result is none and best.contents is some(percent) {
    percent > 0 or (best.name is :same and best.position is :usual)
  }

  // A clear leader with a like name and like contents is accepted, if it has no rival.
  claim if best.name is :same | :nearly and (best.contents else 100) >= 30 and not has_rival {
    result is none or any other in others { best.score() < other.score() + 10 }
  }

  is_in_area = best.position is not :elsewhere
  if best.score() < score_to_move or (best.name is :different and not is_in_area) { return :weak }
  if others.any(other => other.score() + margin > best.score()) { return :torn }
  can_merge = best.name is :same | :nearly and is_in_area and best.score() >= score_to_merge
  if has_rival and not can_merge { :contested } else { none }
}

pub fn Evidence.description(self) -> Text {
  likeness = if @contents is some(percent) {
    "contents {percent}% alike"
  } else {
    "no contents to compare"
  }

  "{@name.description}, {@position.description}, {likeness}"
}
