// Problems for the tests of every module, and a slow model to compare with.
import big { Nat }
import ./pattern { Pattern }
import ./problem { Need, Problem }

pub fn problem_of(needs: [Need], patterns: [Str]) -> Problem {
  Problem(needs, patterns.map(text => Pattern.parse(text)))
}

// The textbook example of a post office, which takes 22 1/3 in fractions and 23 in whole people.
pub fn post_office() -> Problem { problem_of([17, 13, 15, 19, 14, 16, 11], ["5on2off"]) }

pub fn nats(numbers: [u64]) -> List<Nat> { numbers.map(number => Nat.from_u64(number)) }
