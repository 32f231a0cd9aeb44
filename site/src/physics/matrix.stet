// A symmetric, positive definite matrix, and the way to solve equations with it.

// One unknown times a factor. A list of these stands for their sum, and has to be in order.
pub data Term { unknown: Int, factor: F64 }

pub fn add_sums(take a: List<Term>, b: [Term]) -> List<Term> {
  for term in b {
    at = a.partition_point(other => other.unknown < term.unknown)
    if at < a.size and a[at].unknown == term.unknown {
      a[at].factor += term.factor
    } else {
      a.insert(at, term)
    }
  }

  a
}

// Only the lower triangle is kept. Row r is all zeros before the column `starts[r]`, and skipping
// those saves most of the work, since one leg has little to do with another.
pub type Matrix { size: Int, cells: List<F64>, starts: List<Int> }

pub fn Matrix.new(size: Size) -> Matrix {
  Matrix {
    size,
    cells: List.filled(row_start(size), 0.0),
    starts: List.filled_by(size, row => row),
  }
}

fn row_start(row: Int) -> Int { (row * (row + 1)) >> 1 }

// Adds the matrix of the square of a sum.
pub fn Matrix.add_square(edit self, terms: [Term], weight: F64) {
  for i, row in terms {
    @starts[row.unknown] = min(@starts[row.unknown], terms[0].unknown)
    (at, scale) = (row_start(row.unknown), weight * row.factor)
    for j in 0..=i { @cells[at + terms[j].unknown] += scale * terms[j].factor }
  }
}

// Returns the dot product of `a` with this matrix times `b`.
pub fn Matrix.between(self, a: [F64], b: [F64]) -> F64 {
  var sum = 0.0
  for row in 0..@size {
    at = row_start(row)
    sum += @cells[at + row] * a[row] * b[row]
    for k in @starts[row]..row { sum += @cells[at + k] * (a[row] * b[k] + a[k] * b[row]) }
  }

  sum
}

// Returns the x for which this matrix times x is `right`.
pub fn Matrix.solve(take self, take right: List<F64>) -> List<F64> {
  @factor()
  for row in 0..@size {
    at = row_start(row)
    for k in @starts[row]..row { right[row] -= @cells[at + k] * right[k] }
    right[row] /= @cells[at + row]
  }

  for row in reverse 0..@size {
    at = row_start(row)
    right[row] /= @cells[at + row]
    for k in @starts[row]..row { right[k] -= @cells[at + k] * right[row] }
  }

  right
}

// Replaces the matrix with its Cholesky factor.
fn Matrix.factor(edit self) {
  for row in 0..@size {
    at = row_start(row)
    for column in @starts[row]..=row {
      other = row_start(column)
      var rest = @cells[at + column]
      for k in max(@starts[row], @starts[column])..column {
        rest -= @cells[at + k] * @cells[other + k]
      }

      @cells[at + column] = if column == row { rest.sqrt() } else { rest / @cells[other + column] }
    }
  }
}
