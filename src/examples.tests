// Problems for the tests of every module.
import big { Nat }
import random
import ./goal { Goal }
import ./inequality { Inequality, terms_from }
import ./pattern { Pattern, picture }
import ./problem { Need, Problem }
import ./roster { Roster }
import ./skeptic { Question }
import ./whole { Whole }

pub fn problem_of(needs: [Need], patterns: [Str]) -> Problem {
  Problem(needs, patterns.map(text => Pattern.parse(text)))
}

pub fn goal_of(needs: [Need], patterns: [Str], now: Roster, hire: Size? = none) -> Goal {
  parsed = patterns.map(text => Pattern.parse(text))
  Goal { needs: Problem(needs, parsed).needs, patterns: parsed, now, hire }
}

// The textbook example of a post office, which takes 22 1/3 in fractions and 23 in whole people.
pub fn post_office() -> Problem { problem_of([17, 13, 15, 19, 14, 16, 11], ["5on2off"]) }

pub fn nats(numbers: [u64]) -> List<Nat> { numbers.map(number => Nat.from_u64(number)) }

// A problem of `days` days, with needs up to `most`, and patterns that are as long as the cycle.
pub fn random_problem(seed: u64, days: Size, most: Need, pattern_count: Size) -> Problem {
  var rng = random.new(seed)
  needs = List.filled_by(days, _ => Need(rng.between(0, most)))
  Problem(needs, List.filled_by(pattern_count, _ => random_pattern(edit rng, days)))
}

pub fn random_pattern(edit rng: random.Rng, length: Size) -> Pattern {
  var days = List.filled_by(length, _ => rng.chance(0.5))
  days[rng.below(length)] = true
  Pattern { days }
}

// The list of needs and each of the one or two patterns have up to `longest` days.
pub fn random_question(edit rng: random.Rng, longest: Int, most_need: Int) -> Question {
  needs = List.filled_by(rng.between(1, longest), _ => rng.between(0, most_need))
  lengths = List.filled_by(rng.between(1, 2), _ => rng.between(1, longest))
  Question {
    needs,
    patterns: lengths.map(length => picture(random_pattern(edit rng, length).days)),
  }
}

pub fn wholes(numbers: [Int]) -> List<Whole> { numbers.map(number => Whole.small(number)) }

pub fn inequality_of(factors: [Int], at_least: Int) -> Frozen<Inequality> {
  Frozen.of(Inequality { terms: terms_from(0, wholes(factors)), at_least: :small(at_least) })
}
