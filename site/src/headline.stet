// The title that the caption shows, which stays up long enough to be read.
import ./phase { Phase }
import ./reading { readings_per_day }

// `age` is how many readings have come since it went up. `was_right` and `was_shown` have the title
// that was right at each reading, and the one that was shown. They're only there for the proofs.
pub type Headline {
  pub readonly shown: Phase,
  age: Size = 0,
  pub readonly was_right: ProofOnly<List<Phase>>,
  was_shown: ProofOnly<List<Phase>>,
}
  claim @age < @was_shown.size == @was_right.size
  // It went up `age` readings ago, and has stood since.
  claim goes_up_at(@was_shown, @was_shown.size - 1 - @age)
  claim every at in @was_shown.size - 1 - @age..@was_shown.size { @was_shown[at] == @shown }
  // In its first day it's what was right when it went up, and after that it's what's right now.
  claim @was_right[@was_right.size - 1 - (if @age < 10 { @age } else { 0 })] == @shown
  // The title never changes twice within a day, which is ten readings.
  claim every later in 0..@was_shown.size {
    every earlier in max(later - 9, 0)..later {
      not (goes_up_at(@was_shown, earlier) and goes_up_at(@was_shown, later))
    }
  }
  // The title that's shown was right at some reading in the last day.
  claim any at in max(@was_right.size - 10, 0)..@was_right.size { @was_right[at] == @shown }

spec fn goes_up_at(shown: [Phase], at: Int) -> Bool { at == 0 or shown[at] != shown[at - 1] }

pub fn Headline.new(right: Phase) -> Headline {
  claim result.shown == right and result.age == 0

  Headline { shown: right, was_right: proof_only([right]), was_shown: proof_only([right]) }
}

// Takes the title that's right at a new reading.
pub fn Headline.follow(edit self, right: Phase) {
  claim @was_right == old @was_right + [right]

  // Once a title has stood for a day, the one that's shown is the one that's right.
  claim @shown == (if old @age + 1 >= 10 { right } else { old @shown })

  @age += 1
  if right != @shown and @age >= readings_per_day { (@shown, @age) = (right, 0) }
  @was_right = proof_only(@was_right + [right])
  @was_shown = proof_only(@was_shown + [@shown])
}
