// Arithmetic entry by entry. A result has its left operand's axes and then the right one's others.
part of named_axes

pub fn NamedArray.add<T: Amount>(
  self,
  other: NamedArray<T>,
  unmatched: Unmatched<T> = :refuse,
) -> NamedArray<T> fails Problem {
  claim if succeeds { is_lined_up(result.axes, @axes + other.axes, unmatched) }
  claim if succeeds {
    every point: Point {
      if result.value_at(point) is some(value) {
        operands_at(self, other, for_both(unmatched), point) is some((a, b))
          and identical(some(value), a.plus(b))
      }
    }
  }

  claim if fails {
    cannot_line_up(@axes + other.axes, unmatched) or any point: Point {
      pair_at(self, other, for_both(unmatched), point) is some((a, b)) and a.plus(b) is none
    }
  }

  @combine(other, (a, b) => a.plus(b) else fail Problem.overflow, for_both(unmatched))
}

pub fn NamedArray.subtract<T: Amount>(
  self,
  other: NamedArray<T>,
  unmatched: Unmatched<T> = :refuse,
) -> NamedArray<T> fails Problem {
  claim if succeeds { is_lined_up(result.axes, @axes + other.axes, unmatched) }
  claim if succeeds {
    every point: Point {
      if result.value_at(point) is some(value) {
        operands_at(self, other, for_both(unmatched), point) is some((a, b))
          and identical(some(value), a.minus(b))
      }
    }
  }

  claim if fails {
    cannot_line_up(@axes + other.axes, unmatched) or any point: Point {
      pair_at(self, other, for_both(unmatched), point) is some((a, b)) and a.minus(b) is none
    }
  }

  @combine(other, (a, b) => a.minus(b) else fail Problem.overflow, for_both(unmatched))
}

pub fn NamedArray.multiply<T: Factor>(
  self,
  other: NamedArray<T>,
  unmatched: Unmatched<T> = :refuse,
) -> NamedArray<T> fails Problem {
  claim if succeeds { is_lined_up(result.axes, @axes + other.axes, unmatched) }
  claim if succeeds {
    every point: Point {
      if result.value_at(point) is some(value) {
        operands_at(self, other, for_both(unmatched), point) is some((a, b))
          and identical(some(value), a.times(b))
      }
    }
  }

  claim if fails {
    cannot_line_up(@axes + other.axes, unmatched) or any point: Point {
      pair_at(self, other, for_both(unmatched), point) is some((a, b)) and a.times(b) is none
    }
  }

  @combine(other, (a, b) => a.times(b) else fail Problem.overflow, for_both(unmatched))
}

// Divides as `/` does, so an integer quotient is rounded toward zero.
pub fn NamedArray.divide<T: Divisible + Equal>(
  self,
  other: NamedArray<T>,
  unmatched: Unmatched<T> = :refuse,
) -> NamedArray<T> fails Problem {
  claim if succeeds { is_lined_up(result.axes, @axes + other.axes, unmatched) }
  claim if succeeds {
    every point: Point {
      if result.value_at(point) is some(value) {
        operands_at(self, other, for_both(unmatched), point) is some((a, b))
          and identical(some(value), a.divided_by(b))
      }
    }
  }

  claim if fails {
    cannot_line_up(@axes + other.axes, unmatched) or any point: Point {
      pair_at(self, other, for_both(unmatched), point) is some((a, b)) and a.divided_by(b) is none
    }
  }

  @combine(other, quotient, for_both(unmatched))
}

// Lines two arrays up and applies any operation to their values, which may be of different types.
// `:fill` takes a value for each array.
pub fn NamedArray.combine<T: Copy + Owned, U: Copy + Owned, R: Copy + Owned, E>(
  self,
  other: NamedArray<U>,
  operation: fn(T, U) -> R fails E,
  unmatched: Unmatched<(T, U)> = :refuse,
) -> NamedArray<R> fails Problem | E {
  claim if succeeds { is_lined_up(result.axes, @axes + other.axes, unmatched) }
  claim if succeeds {
    every point: Point {
      if result.value_at(point) is some(value) {
        operands_at(self, other, unmatched, point) is some((a, b))
          and operation(a, b) returns answer
          and identical(value, answer)
      }
    }
  }

  claim if fails {
    cannot_line_up(@axes + other.axes, unmatched) or any point: Point {
      pair_at(self, other, unmatched, point) is some((a, b)) and operation(a, b) fails
    }
  }

  axes = join_axes(@axes + other.axes, unmatched)
  (left, right) = (Lookup(@axes, axes), Lookup(other.axes, axes))
  left_fill = unmatched.filler().map(both => both.0)
  right_fill = unmatched.filler().map(both => both.1)

  // Each cell is the entry at some point, so an operation that fails does so under some labels.
  prove every at in 0..count_of(axes) {
    is_inside(axes, point_at(axes, at))
      and position_of(axes, point_at(axes, at)) == at
      and pair_at(self, other, unmatched, point_at(axes, at)) is some((a, b))
      and identical(
        a,
        left.value(@values(), at / left.columns.size, at % left.columns.size, left_fill),
      )
      and identical(
        b,
        right.value(other.values(), at / left.columns.size, at % left.columns.size, right_fill),
      )
  } by {
    positions.point_at_is_there(axes, at)
  }

  values = tabulate(
    left.rows.size,
    left.columns.size,
    (row, column) => operation(
      left.value(@values(), row, column, left_fill),
      right.value(other.values(), row, column, right_fill),
    ),
  )

  NamedArray { axes, stored: Frozen.of(values) }
}

// Applies a function to each value, which may change its type.
pub fn NamedArray.map<T: Copy + Owned, R: Copy + Owned, E>(
  self,
  change: fn(T) -> R fails E,
) -> NamedArray<R> fails E {
  claim if fails {
    any value in @values() { change(value) fails }
  }

  claim if succeeds {
    identical(result.axes, @axes) and every at, value in result.values() {
      change(@values()[at]) returns changed and identical(value, changed)
    }
  }

  NamedArray { axes: @axes, stored: Frozen.of(@values().map(change)) }
}

fn quotient<T: Divisible + Equal>(dividend: T, divisor: T) -> T fails Problem {
  dividend.divided_by(divisor)
    else fail if divisor == T.zero() { :division_by_zero } else { :overflow }
}

fn for_both<T: Copy + Owned>(unmatched: Unmatched<T>) -> Unmatched<(T, T)> {
  claim (result is :refuse) == (unmatched is :refuse), (result is :drop) == (unmatched is :drop)
  claim if unmatched is :fill(value) {
    result is :fill((a, b)) and identical(a, value) and identical(b, value)
  }

  match unmatched {
    :refuse => :refuse
    :drop => :drop
    :fill(value) => :fill((value, value))
  }
}

// Whether a result has the axes and labels that the policy calls for, and wasn't to be refused.
pub spec fn is_lined_up<T: Copy + Owned>(
  joined: [Axis],
  axes: [Axis],
  unmatched: Unmatched<T>,
) -> Bool {
  matching.is_join(joined, axes, unmatched is :fill(_))
    and (unmatched is not :refuse or matching.labels_agree(axes))
}

// The two values that meet under a point's labels.
pub spec fn operands_at<T: Copy + Owned, U: Copy + Owned>(
  left: NamedArray<T>,
  right: NamedArray<U>,
  unmatched: Unmatched<(T, U)>,
  point: Point,
) -> (T, U)? {
  match unmatched {
    :fill((a, b)) => (left.value_at(point) else a, right.value_at(point) else b)
    :refuse | :drop => (try left.value_at(point), try right.value_at(point))
  }
}

// Whether a label is to be refused, or the result would have more entries than a list can hold.
pub spec fn cannot_line_up<T: Copy + Owned>(axes: [Axis], unmatched: Unmatched<T>) -> Bool {
  (unmatched is :refuse and not matching.labels_agree(axes)) or any joined: List<Axis> {
    matching.is_join(joined, axes, unmatched is :fill(_)) and count_of(joined) > max_entries
  }
}

// The same two values as `operands_at`, but none if the result has no entry at the point.
pub spec fn pair_at<T: Copy + Owned, U: Copy + Owned>(
  left: NamedArray<T>,
  right: NamedArray<U>,
  unmatched: Unmatched<(T, U)>,
  point: Point,
) -> (T, U)? {
  axes = left.axes + right.axes
  is_entry = every axis in axes {
    any other in axes { other.name == axis.name and is_on(other, point) }
  }

  if is_entry { operands_at(left, right, unmatched, point) } else { none }
}
