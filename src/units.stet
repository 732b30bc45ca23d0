// The quantities that the library works in. All are exact decimals, so that every machine gives the
// same bill. The ranges are far beyond any real building's, and keep the arithmetic from
// overflowing.

pub type Money = Decimal(2)
pub type Kwh = Decimal(3)
pub type SquareMeters = Decimal(2)
pub type Percent = Decimal(2)
pub type Celsius = Decimal(2)
pub type WattsPerKelvin = Decimal(6)

// The most that one wall, or all of a building's walls together, may pass.
pub const max_conductance: WattsPerKelvin = 10_000_000

// A conductance in millionths times degree-hours in hundredths gives this many units for each Wh.
pub const units_per_watt_hour = 100_000_000

pub type Amount = Money where 0 <= it <= 1_000_000_000_000
pub type MonthlyHeat = Kwh where 0 <= it <= 1_000_000
pub type FloorArea = SquareMeters where 0 < it <= 1_000_000
pub type Portion = Percent where 0 <= it <= 100
pub type Temperature = Celsius where -100 <= it <= 100
pub type Conductance = WattsPerKelvin where 0 <= it <= max_conductance

// Returns a percentage of an amount, to the cent.
pub fn portion_of(amount: Money, portion: Portion, rounding: Round) -> Money {
  require amount >= 0
  claim 0 <= result <= amount

  amount.mul_div(portion.units, 100_00, rounding) else panic("a portion is at most the whole")
}

// Claims work in whole cents, whose sums can't overflow.
pub spec fn in_cents(amounts: [Money]) -> [Int] { amounts.map(amount => amount.units) }

pub spec fn total_cents(amounts: [Money]) -> Int { amounts.sum(amount => amount.units) }

// The value is the fraction, rounded to the nearest whole number. A half may go either way.
pub spec fn is_nearest(value: Int, numerator: Int, denominator: Int) -> Bool {
  -denominator <= 2 * (value * denominator - numerator) <= denominator
}

expect portion_of(200.05, 30, :half_even) == 60.02
expect portion_of(200.05, 30, :down) == 60.01
expect portion_of(200.05, 100, :down) == 200.05
