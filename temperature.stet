// The table that corrects permeate flow for temperature.

// The table has a row for each tenth of a degree from 0.0 to 45.0 °C.
const last_row = 450
const max_celsius = F64(last_row) / 10.0

// What a flow is multiplied by to give the flow at 25 °C. The range lets a proof rule out overflow.
pub type Factor = F64 where 0.5 <= it <= 3.0

const factors: [Factor; last_row + 1] = build_table() else panic("the curve leaves Factor's range")

fn build_table() -> [Factor; last_row + 1]? {
  var rows: [Factor; last_row + 1] = [1.0; last_row + 1]
  for row in 0..=last_row { rows[row] = try Factor.of(polyamide_factor(F64(row) / 10.0)) }
  rows
}

// The curve that membrane makers publish. They use 273 rather than 273.15, so this does too.
fn polyamide_factor(celsius: F64) -> F64 {
  slope = if celsius <= 25.0 { 3020.0 } else { 2640.0 }
  (slope * (1.0 / (273.0 + celsius) - 1.0 / 298.0)).exp()
}

// Returns the factor for the nearest tenth of a degree, or none outside the table or for a NaN.
pub fn factor(celsius: F64) -> Factor? {
  claim (result is not none) == (0.0 <= celsius <= 45.0)

  // Within a millionth of a row of halfway, this allows either neighbor.
  claim if result is some(found) {
    any row in 0..=450 {
      (F64(row) - celsius * 10.0).abs() <= 0.500_001 and found == factors[row]
    }
  }

  factors[try nearest_row(celsius)]
}

fn nearest_row(celsius: F64) -> Int? {
  claim (result is not none) == (0.0 <= celsius <= 45.0)
  claim if result is some(row) { 0 <= row < factors.size }
  claim if result is some(row) { (F64(row) - celsius * 10.0).abs() <= 0.500_001 }

  // The range is tested before rounding, or 45.04 would pass for 45.0.
  if not (0.0 <= celsius <= max_celsius) { return none }
  (celsius * 10.0).round().to_int(0, last_row)
}

// The build works these out, since a proof can't follow `exp`.
const follows_curve: Bool = every row in 0..=450 {
  factors[row] == polyamide_factor(F64(row) / 10.0)
}

const falls_with_heat: Bool = every row in 1..=450 { factors[row] < factors[row - 1] }

pub proof fn each_row_holds_its_own_factor() { claim follows_curve and falls_with_heat }
