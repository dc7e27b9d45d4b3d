// Three-dimensional linear algebra on integers of any size. Nothing here divides.
import big { Integer }

pub type Vector = [Integer; 3]

// The index of a row, a column or a part of a vector.
pub type Axis = Int where 0 <= it < 3

pub fn of(parts: [Int; 3]) -> Vector {
  [Integer.from_int(parts[0]), Integer.from_int(parts[1]), Integer.from_int(parts[2])]
}

// A vector for claims, whose parts have no limit.
pub spec data Values { first: Int, second: Int, third: Int }

pub spec fn values(vector: Vector) -> Values {
  Values { first: vector[0].value(), second: vector[1].value(), third: vector[2].value() }
}

pub spec fn total(vector: Vector) -> Int {
  vector[0].value() + vector[1].value() + vector[2].value()
}

// The signed volume that three vectors span, by the rule of Sarrus.
pub spec fn volume(a: Vector, b: Vector, c: Vector) -> Int {
  a[0].value() * b[1].value() * c[2].value()
    + b[0].value() * c[1].value() * a[2].value()
    + c[0].value() * a[1].value() * b[2].value()
    - c[0].value() * b[1].value() * a[2].value()
    - b[0].value() * a[1].value() * c[2].value()
    - a[0].value() * c[1].value() * b[2].value()
}

// The same, for vectors that only claims have.
pub spec fn Values.volume(self, b: Values, c: Values) -> Int {
  @first * (b.second * c.third - b.third * c.second)
    + @second * (b.third * c.first - b.first * c.third)
    + @third * (b.first * c.second - b.second * c.first)
}

pub spec fn Values.times(self, factor: Int) -> Values {
  Values { first: @first * factor, second: @second * factor, third: @third * factor }
}

// One part of the sum of the columns, each times its weight.
pub spec fn mixed(columns: [Vector; 3], weights: Vector, axis: Axis) -> Int {
  columns[0][axis].value() * weights[0].value()
    + columns[1][axis].value() * weights[1].value()
    + columns[2][axis].value() * weights[2].value()
}

pub fn is_negative(number: Integer) -> Bool {
  claim result == (number.value() < 0)

  number.compare(Integer.from_int(0)) < 0
}

pub fn smaller(a: Integer, b: Integer) -> Integer {
  if a.compare(b) <= 0 { a } else { b }
}

pub fn larger(a: Integer, b: Integer) -> Integer {
  if a.compare(b) >= 0 { a } else { b }
}

pub fn scale(vector: Vector, factor: Integer) -> Vector {
  claim every axis in 0..3 {
    result[axis].value() == vector[axis].value() * factor.value()
  }

  [vector[0].mul(factor), vector[1].mul(factor), vector[2].mul(factor)]
}

pub fn add(a: Vector, b: Vector) -> Vector {
  claim every axis in 0..3 { result[axis].value() == a[axis].value() + b[axis].value() }

  [a[0].add(b[0]), a[1].add(b[1]), a[2].add(b[2])]
}

pub fn subtract(a: Vector, b: Vector) -> Vector {
  claim every axis in 0..3 { result[axis].value() == a[axis].value() - b[axis].value() }

  [a[0].sub(b[0]), a[1].sub(b[1]), a[2].sub(b[2])]
}

// Multiplies each part by the same part of the other.
pub fn multiply(a: Vector, b: Vector) -> Vector {
  claim every axis in 0..3 { result[axis].value() == a[axis].value() * b[axis].value() }

  [a[0].mul(b[0]), a[1].mul(b[1]), a[2].mul(b[2])]
}

pub fn dot(a: Vector, b: Vector) -> Integer { sum(multiply(a, b)) }

pub fn sum(vector: Vector) -> Integer {
  claim result.value() == total(vector)

  vector[0].add(vector[1]).add(vector[2])
}

pub fn row_sums(rows: [Vector; 3]) -> Vector {
  claim every at in 0..3 { result[at].value() == total(rows[at]) }

  [sum(rows[0]), sum(rows[1]), sum(rows[2])]
}

pub fn mix(columns: [Vector; 3], weights: Vector) -> Vector {
  claim every axis in 0..3 { result[axis].value() == mixed(columns, weights, axis) }

  add(
    add(scale(columns[0], weights[0]), scale(columns[1], weights[1])),
    scale(columns[2], weights[2]),
  )
}

pub fn determinant(a: Vector, b: Vector, c: Vector) -> Integer {
  claim result.value() == volume(a, b, c)

  first = b[1].mul(c[2]).sub(b[2].mul(c[1]))
  second = b[2].mul(c[0]).sub(b[0].mul(c[2]))
  third = b[0].mul(c[1]).sub(b[1].mul(c[0]))
  a[0].mul(first).add(a[1].mul(second)).add(a[2].mul(third))
}

// Cramer's rule. Returns the weights that mix the columns into `goal`, each times the columns'
// determinant so that it's a whole number.
pub fn solve(columns: [Vector; 3], goal: Vector) -> Vector {
  claim result[0].value() == volume(goal, columns[1], columns[2])
  claim result[1].value() == volume(columns[0], goal, columns[2])
  claim result[2].value() == volume(columns[0], columns[1], goal)
  claim every axis in 0..3 {
    mixed(columns, result, axis) == volume(columns[0], columns[1], columns[2]) * goal[axis].value()
  }

  [a, b, c] = columns
  [determinant(goal, b, c), determinant(a, goal, c), determinant(a, b, goal)]
}

expect determinant(of([2, 0, 1]), of([1, 3, 0]), of([0, 1, 4])).to_int() == 25
expect solve([of([2, 0, 1]), of([1, 3, 0]), of([0, 1, 4])], of([4, 5, -3])) == of([25, 50, -25])
