// Eigenvalues and eigenvectors of small symmetric matrices, by Jacobi's method. It's accurate even
// when eigenvalues are zero or repeated, as they are for flat or symmetric sets of datums.

pub data Pair<n> { value: F64, vector: [F64; n] }

// Convergence is quadratic, so a finite matrix of size 4 takes fewer than ten.
const max_sweeps = 64

// Returns the eigenvalues, largest first, each with its unit eigenvector.
pub fn of_symmetric<n>(symmetric: [[F64; n]; n]) -> List<Pair<n>> {
  var matrix = symmetric, vectors = [[0.0; n]; n], largest_entry = 0.0
  for i in 0..n {
    vectors[i][i] = 1.0
    for entry in matrix[i] { largest_entry = max(largest_entry, entry.abs()) }
  }

  negligible = largest_entry * 1e-18
  for _ in 0..max_sweeps {
    var is_diagonal = true
    for p in 0..n {
      for q in p + 1..n {
        if matrix[p][q].abs() <= negligible { continue }
        eliminate(edit matrix, edit vectors, p, q)
        is_diagonal = false
      }
    }

    if is_diagonal {
      pairs = List.filled_by(n, i => Pair { value: matrix[i][i], vector: vectors[i] })
      return pairs.sorted_by(pair => -pair.value)
    }
  }

  panic("Jacobi's method converges for every finite symmetric matrix")
}

// Rotates axes p and q by the smallest angle that makes matrix[p][q] zero.
fn eliminate<n>(edit matrix: [[F64; n]; n], edit vectors: [[F64; n]; n], p: Int, q: Int) {
  cotangent_of_double = (matrix[q][q] - matrix[p][p]) / (2.0 * matrix[p][q])
  tangent =
    1.0 / (cotangent_of_double + cotangent_of_double.hypot(1.0).copysign(cotangent_of_double))
  cosine = 1.0 / tangent.hypot(1.0)
  sine = tangent * cosine

  for k in 0..n {
    (matrix[k][p], matrix[k][q]) = rotated(matrix[k][p], matrix[k][q], cosine, sine)
  }

  for k in 0..n {
    (matrix[p][k], matrix[q][k]) = rotated(matrix[p][k], matrix[q][k], cosine, sine)
    (vectors[p][k], vectors[q][k]) = rotated(vectors[p][k], vectors[q][k], cosine, sine)
  }

  (matrix[p][q], matrix[q][p]) = (0.0, 0.0)
}

fn rotated(a: F64, b: F64, cosine: F64, sine: F64) -> (F64, F64) {
  (cosine * a - sine * b, sine * a + cosine * b)
}
