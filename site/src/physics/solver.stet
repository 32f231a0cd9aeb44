// Finds the best compromise between many weighted demands on some unknowns, by least squares. It
// knows nothing about dogs.
import math
import ./matrix { Matrix, Term }

// The answer has to come in time for the next frame, so a hard problem gets the best so far.
const max_rounds = 30

// Jumping straight to each round's answer is usually quickest, but it can go in circles.
const bold_rounds = 5

data Limit { terms: List<Term>, floor: F64, weight: F64 }

fn Limit.shortfall(self, values: [F64]) -> F64 {
  var sum = 0.0
  for term in @terms { sum += term.factor * values[term.unknown] }

  @floor - sum
}

pub type Problem { matrix: Matrix, pull: List<F64>, limits: List<Limit> }

pub fn Problem.new(unknowns: Size) -> Problem {
  Problem { matrix: Matrix(unknowns), pull: List.filled(unknowns, 0.0), limits: [] }
}

// Asks for a sum to equal `target`. Between them, these have to pin down every unknown.
pub fn Problem.near(edit self, terms: [Term], target: F64, weight: F64) {
  @matrix.add_square(terms, weight)
  for term in terms { @pull[term.unknown] += weight * target * term.factor }
}

// Asks for a sum to be no less than `floor`.
pub fn Problem.at_least(edit self, take terms: List<Term>, floor: F64, weight: F64) {
  @limits.push(Limit { terms, floor, weight })
}

// This is Newton's method. It guesses which limits are pressed against, solves as if those were
// targets, and goes round again until the guess was right.
pub fn Problem.solve(self, take guess: List<F64>) -> List<F64> {
  for round in 0..max_rounds {
    pressed = @pressed_by(guess)
    answer = @solve_against(pressed)
    if @pressed_by(answer) == pressed { return answer }
    share = if round < bold_rounds { 1.0 } else { @best_share(guess, answer) }
    for i in 0..guess.size { guess[i] += share * (answer[i] - guess[i]) }
  }

  guess
}

// How far to go from `from` to `to` for the least cost, which is where its slope is 0.
fn Problem.best_share(self, from: [F64], to: [F64]) -> F64 {
  way = List.filled_by(from.size, i => to[i] - from[i])
  first_slope = @matrix.between(way, from) - math.dot(@pull, way)
  curve = @matrix.between(way, way)
  shortfalls = @limits
    .map(limit => (limit.shortfall(from), limit.shortfall(to), limit.weight))
    .filter(((start, end, _)) => start > 0.0 or end > 0.0)

  var low = 0.0, high = 1.0
  for _ in 0..24 {
    share = (low + high) / 2.0
    slope = first_slope
      + curve * share
      + shortfalls.sum(
        ((start, end, weight)) => weight * (end - start) * max(0.0, start + share * (end - start))
      )
    if slope < 0.0 { low = share } else { high = share }
  }

  high
}

fn Problem.pressed_by(self, values: [F64]) -> List<Bool> {
  @limits.map(limit => limit.shortfall(values) >= 0.0)
}

fn Problem.solve_against(self, pressed: [Bool]) -> List<F64> {
  var plain = Problem { matrix: @matrix, pull: @pull, limits: [] }
  for i, limit in @limits {
    if pressed[i] { plain.near(limit.terms, limit.floor, limit.weight) }
  }

  Problem { matrix, pull, .. } = take plain
  matrix.solve(pull)
}
