import math

test "finds known eigenvalues, largest first" {
  pairs = of_symmetric([[2.0, 1.0, 0.0], [1.0, 2.0, 0.0], [0.0, 0.0, -7.0]])
  expect pairs.map(pair => pair.value.round_to(12)) == [3.0, 1.0, -7.0]
}

// Small entries make zero and repeated eigenvalues common.
type Entry = Int where -3 <= it <= 3
type Exponent = Int where -40 <= it <= 40

test "each pair solves its equation, and the vectors are orthonormal" (
  entries: [[Entry; 4]; 4],
  exponent: Exponent,
) {
  scale = F64.from_decimal(1, exponent)
  var matrix = [[0.0; 4]; 4]
  for i in 0..4 {
    for j in 0..4 { matrix[i][j] = F64(entries[min(i, j)][max(i, j)]) * scale }
  }

  pairs = of_symmetric(matrix)
  expect pairs.size == 4
  for i, pair in pairs {
    for row in 0..4 {
      product = math.dot(matrix[row], pair.vector)
      expect product.is_near(pair.value * pair.vector[row], 1e-13 * scale)
    }

    for j, other in pairs {
      expect math.dot(pair.vector, other.vector).is_near(if i == j { 1.0 } else { 0.0 }, 1e-14)
      if i < j { expect pair.value >= other.value }
    }
  }
}
