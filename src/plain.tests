// A slow, plain version of README.md's method, for the tests to compare the program with. It fits
// each bill's daily mean by the normal equations, with no Python. Don't let it share the program's
// arithmetic, or one slip would change both.
import ./activity { Spell }
import ./bills { Bill }
import ./regression
import ./weather { Load, Weather }

// A bill, with its days' temperatures in degrees, and their mean level.
pub data Row { usage: F64, middle: F64, outdoors: List<F64>, level: F64 }

// Each actual bill takes in the estimated ones that it's the first to follow. It's left out if
// they miss a day.
pub fn rows(bills: [Bill], weather: Weather, activity: [Spell]) -> List<Row> {
  actual = bills.filter(bill => not bill.is_estimated)
  actual.filter_map(reading => {
    own = bills.filter(bill => {
      following = actual.filter(other => other.period.first >= bill.period.first)
      following.map(other => other.period.first).min() == reading.period.first
    })

    days = own.flat_map(
      bill => List.filled_by(bill.period.last - bill.period.first + 1, at => bill.period.first + at)
    )
    if days.any(day => day < reading.period.last and not days.has(day + 1)) { return none }

    Row {
      usage: own.sum(bill => F64(bill.usage)),
      middle: F64(days.sum()) / F64(days.size),
      outdoors: days.map(day => F64(weather.by_day.get(day) else panic("no temperature")) / 100.0),
      level: activity.sum(spell => spell.level * share_in(days, spell)),
    }
  })
}

fn share_in(days: [Int], spell: Spell) -> F64 {
  F64(days.count(day => spell.period.first <= day <= spell.period.last)) / F64(days.size)
}

fn has_varied(rows: [Row]) -> Bool { rows.any(a => rows.any(b => a.level < 0.999 * b.level)) }

fn Row.days(self) -> F64 { F64(@outdoors.size) }

pub data Knee { load: Load, degrees: F64 }

fn Knee.past(self, outdoors: F64) -> F64 {
  max(if @load is :heating { @degrees - outdoors } else { outdoors - @degrees }, 0.0)
}

fn Knee.mean_past(self, row: Row) -> F64 { row.outdoors.sum(t => @past(t)) / row.days() }

fn Knee.days_on(self, row: Row) -> Int { row.outdoors.count(t => @past(t) > 0.0) }

fn dot(a: [F64], b: [F64]) -> F64 { List.filled_by(a.size, at => a[at] * b[at]).sum() }

// Solves (X'WX) x = right by elimination, where a bill's weight is its days.
fn solve(rows: [Row], columns: [List<F64>], right: [F64]) -> List<F64> {
  var matrix = List<List<F64>>()
  for at, a in columns {
    weighted = List.filled_by(rows.size, row => rows[row].days() * a[row])
    matrix.push(columns.map(b => dot(weighted, b)) + [right[at]])
  }

  for at in 0..columns.size {
    pivot = matrix[at].map(cell => cell / matrix[at][at])
    for row in 0..columns.size {
      times = matrix[row][at]
      for cell in 0..pivot.size { matrix[row][cell] -= times * pivot[cell] }
    }

    matrix[at] = pivot
  }

  matrix.map(row => row[columns.size])
}

// `errors` are those of the daily means, each times the root of its bill's days.
data Line { multiples: List<F64>, errors: List<F64> }

fn regress(rows: [Row], columns: [List<F64>]) -> Line {
  usage = rows.map(row => row.usage)
  multiples = solve(rows, columns, columns.map(column => dot(column, usage)))
  errors = List.filled_by(rows.size, at => {
    predicted = dot(multiples, columns.map(column => column[at]))
    (usage[at] / rows[at].days() - predicted) * rows[at].days().sqrt()
  })

  Line { multiples, errors }
}

fn design(rows: [Row], knees: [Knee], has_activity: Bool) -> List<List<F64>> {
  var columns = [rows.map(_ => 1.0)] + knees.map(knee => rows.map(row => knee.mean_past(row)))
  if has_activity { columns.push(rows.map(row => row.level)) }
  columns
}

// The closest line whose base load and activity load aren't negative. It tries each at zero.
fn allowed_line(rows: [Row], knees: [Knee], has_activity: Bool) -> Line {
  columns = design(rows, knees, has_activity)
  var lines = List<Line>()
  for from in 0..=1 {
    for to in 1 + knees.size..=columns.size {
      var line = regress(rows, columns[from..to])
      line.multiples = List.filled(from, 0.0) + line.multiples + List.filled(columns.size - to, 0.0)
      if line.multiples[0] >= 0.0 and line.multiples[1 + knees.size..].all(load => load >= 0.0) {
        lines.push(line)
      }
    }
  }

  lines.min_by(line => dot(line.errors, line.errors)) else panic("both may be zero")
}

// `multiples` are the base load, each slope and then any activity load.
pub data Plain { rows: List<Row>, knees: List<Knee>, multiples: List<F64>, errors: List<F64> }

fn Plain.has_activity(self) -> Bool { @multiples.size > 1 + @knees.size }

fn Plain.freedom(self) -> Int { @rows.size - @multiples.size - @knees.size }

pub fn Plain.variance(self) -> F64 { dot(@errors, @errors) / F64(@freedom()) }

pub fn Plain.daily(self, row: Row) -> F64 {
  dot(@multiples, [1.0] + @knees.map(knee => knee.mean_past(row)) + [row.level])
}

// Takes bills in Celsius whose days are from -30 to 45, with enough noise that the scatter's floor
// doesn't matter.
pub fn search(rows: [Row]) -> Plain {
  var heating = List<Knee>(), cooling = List<Knee>()
  for half in -60..=90 {
    heating.push(Knee { load: :heating, degrees: F64(half) / 2.0 })
    cooling.push(Knee { load: :cooling, degrees: F64(30 - half) / 2.0 })
  }

  heating.retain(knee => is_seen(knee, rows))
  cooling.retain(knee => is_seen(knee, rows))
  var choices: List<List<Knee>> = [[]]
  for knee in heating + cooling { choices.push([knee]) }
  for heat in heating {
    for cool in cooling {
      if heat.degrees <= cool.degrees { choices.push([heat, cool]) }
    }
  }

  var best: Plain? = none, lowest = F64.infinity()
  n = F64(rows.size)
  has_activity = has_varied(rows)
  for knees in choices {
    line = allowed_line(rows, knees, has_activity)
    fit = Plain { rows, knees, multiples: line.multiples, errors: line.errors }
    criterion = n * fit.variance().ln() + F64(rows.size - fit.freedom()) * n.ln()
    if line.multiples[1..1 + knees.size].all(slope => slope > 0.0) and criterion < lowest - 1e-7 {
      best = fit
      lowest = criterion
    }
  }

  best else panic("the flat model fits")
}

fn is_seen(knee: Knee, rows: [Row]) -> Bool {
  rows.count(row => knee.days_on(row) > 0) >= 3 and rows.sum(row => knee.days_on(row)) >= 10
}

pub fn Plain.scatter(self) -> F64 {
  n = F64(@rows.size)
  (@variance() * @rows.sum(row => row.days()) / n).sqrt() / (@rows.sum(row => row.usage) / n)
}

// Returns the drift per year, and its margin at this level.
pub fn Plain.drift(self, level: regression.Confidence) -> (F64, F64) {
  var uses_levels = @has_activity()
  if uses_levels and @multiples.last() == 0.0 {
    (usual, usual_at_99) = @trend(99, true)
    (bare, bare_at_99) = @trend(99, false)
    is_decline = bare + @trend(90, false).1 < 0.0
    if is_decline and -bare * usual_at_99 > -usual * bare_at_99 { uses_levels = false }
  }

  @trend(level, uses_levels)
}

pub fn Plain.fails_for_drift(self) -> Bool {
  (per_year, margin) = @drift(99)
  per_year.abs() > max(0.02, margin)
}

fn Plain.trend(self, level: regression.Confidence, uses_levels: Bool) -> (F64, F64) {
  center = @rows.sum(row => row.middle) / F64(@rows.size)
  trend = @rows.map(row => @daily(row) * (row.middle - center) / 365.25)
  columns = [copy trend] + design(@rows, @knees, uses_levels)
  line = regress(@rows, columns)

  // The squared errors' mean is taken both plainly and by each bill's pull on the trend.
  pulls = List.filled_by(@rows.size, at => @rows[at].days() * trend[at] * trend[at])
  squares = line.errors.map(error => error * error)
  noise = max(squares.sum(), F64(@rows.size) * dot(pulls, squares) / pulls.sum())
  spread = solve(@rows, columns, [1.0] + List.filled(columns.size - 1, 0.0))[0]
  freedom = @rows.size - columns.size - @knees.size
  error = (noise / F64(freedom) * spread).sqrt()
  (line.multiples[0], regression.critical_value(level, freedom) * error)
}

// Takes levels that aren't right at a limit.
pub fn Plain.kept(self, later: [Row]) -> List<Row> {
  levels = @rows.map(row => row.level).sorted()
  top = levels[levels.size - 1]
  limit = top / if @has_activity() { 10.0 } else { 1000.0 }
  later.filter(row => max(levels[0] - row.level, row.level - top) <= limit)
}

pub fn Plain.expected(self, later: [Row]) -> F64 { later.sum(row => row.days() * @daily(row)) }

// Each load's column, and one for each balance point. If some load is on every
// day, the last balance point's column would repeat the base load's.
fn Plain.gradients(self, rows: [Row]) -> List<List<F64>> {
  var columns = design(rows, @knees, @has_activity())
  for knee in @knees {
    columns.push(rows.map(row => F64(knee.days_on(row)) / row.days()))
  }

  if @rows.all(row => @knees.sum(knee => knee.days_on(row)) == row.outdoors.size) {
    _ = columns.pop()
  }

  columns
}

fn Plain.mean_square(self, rows: [Row]) -> F64 {
  rows.sum(row => row.days() * @daily(row).powi(2)) / rows.sum(row => row.days())
}

pub fn Plain.margin(self, later: [Row], confidence: regression.Confidence) -> F64 {
  days = later.map(row => row.days())
  totals = @gradients(later).map(column => dot(column, days))
  parameters = dot(totals, solve(@rows, @gradients(@rows), totals))

  measured = dot(@errors[1..], @errors[..@errors.size - 1]) / dot(@errors, @errors)
  run = max(1.0 - (1.0 - measured) * (1.0 - F64(@multiples.size) / F64(@rows.size)), 0.0)
  size = max(@mean_square(later) / @mean_square(@rows), 1.0)
  t = regression.critical_value(confidence, @freedom())
  t * (@variance() * (days.sum() + parameters) * (1.0 + run) / (1.0 - run) * size).sqrt()
    + @unseen(later, t)
    + (@decline(later) else 0.0)
}

pub fn Plain.decline(self, later: [Row]) -> F64? {
  (per_year, at_90) = @drift(90)
  (_, at_99) = @drift(99)
  if per_year + at_90 >= 0.0 { return none }
  slope = per_year - at_99
  center =
    dot(@rows.map(row => row.days()), @rows.map(row => row.middle)) / @rows.sum(row => row.days())
  later.sum(row => row.days() * @daily(row) * slope * (center - row.middle) / 365.25)
}

fn Plain.unseen(self, later: [Row], t: F64) -> F64 {
  [knee] = @knees else return 0.0
  sign = if knee.load is :heating { 1.0 } else { -1.0 }
  var edge = -F64.infinity()
  for row in @rows {
    for outdoors in row.outdoors { edge = max(edge, sign * outdoors) }
  }

  at_edge = Knee { ..knee, degrees: sign * edge }
  straight = regress(@rows, design(@rows, [at_edge], @has_activity())).errors
  if (dot(straight, straight) - dot(@errors, @errors)) / @variance() > t * t { return 0.0 }
  stop = min(edge, sign * knee.degrees)
  unseen = later.flat_map(row => row.outdoors.filter(outdoors => sign * outdoors > edge))
  @multiples[1] * unseen.sum(outdoors => sign * outdoors - stop)
}
