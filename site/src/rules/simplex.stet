// The simplex method, for a linear program in which taking nothing at all is allowed.

const tolerance = 1e-9

// The sum of each amount times its weight may not exceed `limit`, which is never negative.
pub data Constraint { weights: List<F64>, limit: F64 }

// Each row is a constraint, and the last is the objective. Each row's last number is its limit.
// The labels say which variable a row or a column stands for: first the amounts, then the slacks.
type Tableau { rows: List<List<F64>>, row_labels: List<Int>, column_labels: List<Int> }

// Returns the amounts, none of them negative, that are worth the most within the constraints. Every
// amount has to be limited by some constraint.
pub fn maximize(worth: [F64], take constraints: List<Constraint>) -> List<F64> {
  var tableau = Tableau {
    rows: [],
    row_labels: List.filled_by(constraints.size, row => worth.size + row),
    column_labels: List.filled_by(worth.size, column => Int(column)),
  }

  for constraint in take constraints { tableau.add_row(take constraint.weights, constraint.limit) }

  tableau.add_row(worth.map(each_worth => -each_worth), 0.0)
  while tableau.entering_column() is some(column) {
    row = tableau.leaving_row(column) else panic("every amount has a limit")
    tableau.pivot(row, column)
  }

  var amounts = List.filled(worth.size, 0.0)
  for row, label in tableau.row_labels {
    if label < worth.size { amounts[label] = tableau.rows[row][worth.size] }
  }

  amounts
}

fn Tableau.add_row(edit self, take weights: List<F64>, limit: F64) {
  weights.push(limit)
  @rows.push(weights)
}

// This and `leaving_row` settle ties by the lowest label. That's Bland's rule, which can't cycle.
fn Tableau.entering_column(self) -> Int? {
  objective = @rows[@row_labels.size]
  var found: Int? = none
  for column, label in @column_labels {
    if objective[column] >= -tolerance { continue }
    if found is some(other) and @column_labels[other] < label { continue }
    found = column
  }

  found
}

fn Tableau.leaving_row(self, column: Int) -> Int? {
  var found: Int? = none, least = 0.0
  for row, label in @row_labels {
    if @rows[row][column] <= tolerance { continue }
    ratio = @rows[row][@column_labels.size] / @rows[row][column]
    is_tighter = match found {
      none => true
      some(other) =>
        ratio < least - tolerance or (ratio <= least + tolerance and label < @row_labels[other])
    }

    if is_tighter { (found, least) = (some(row), ratio) }
  }

  found
}

fn Tableau.pivot(edit self, row: Int, column: Int) {
  pivot = @rows[row][column]
  @rows[row][column] = 1.0
  var scaled = replace(edit @rows[row], [])
  for edit entry in scaled { entry /= pivot }

  for at_row, edit other in @rows {
    if at_row == row { continue }
    factor = other[column]
    if factor == 0.0 { continue }
    other[column] = 0.0
    for at, entry in scaled { other[at] -= factor * entry }
  }

  @rows[row] = scaled
  @row_labels[row] = replace(edit @column_labels[column], @row_labels[row])
}
