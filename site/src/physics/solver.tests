fn sum_of(factors: [F64]) -> List<Term> {
  List
    .filled_by(factors.size, unknown => Term { unknown, factor: factors[unknown] })
    .filter(term => term.factor != 0.0)
}

fn are_near(values: [F64], expected: [F64]) -> Bool {
  values.map(value => value.round_to(6)) == expected
}

test "three equations that agree are solved exactly" {
  var problem = Problem(3)
  problem.near(sum_of([1.0, 1.0, 0.0]), 3.0, 1.0)
  problem.near(sum_of([0.0, 2.0, -1.0]), 1.0, 50.0)
  problem.near(sum_of([0.0, 0.0, 4.0]), 12.0, 0.1)
  expect are_near(problem.solve([0.0, 0.0, 0.0]), [1.0, 2.0, 3.0])
}

test "targets that disagree meet at their weighted mean" {
  var problem = Problem(1)
  problem.near(sum_of([1.0]), 0.0, 1.0)
  problem.near(sum_of([1.0]), 8.0, 3.0)
  expect are_near(problem.solve([0.0]), [6.0])
}

test "a limit pushes but never pulls, whatever the first guess" (x: i8, y: i8) {
  var problem = Problem(2)
  problem.near(sum_of([1.0, 0.0]), 0.0, 1.0)
  problem.near(sum_of([0.0, 1.0]), 5.0, 1.0)
  problem.at_least(sum_of([1.0, 0.0]), 2.0, 3.0)
  problem.at_least(sum_of([0.0, 1.0]), 2.0, 3.0)
  expect are_near(problem.solve([F64(x), F64(y)]), [1.5, 5.0])
}
