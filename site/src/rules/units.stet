// The measures that the book uses. They're all exact, so nothing is rounded until it's shown.

pub type Miles = Decimal(2)
pub type Tons = Decimal(1)
pub type Pounds = Decimal(2)

// The upper limits are far beyond any real county. They catch a number that was typed in the wrong
// unit, and keep totals from overflowing.
pub type Length = Miles where 0 < it <= 500, "Give a length from 0.01 to 500 miles."
pub type Weight = Tons where 0 < it <= 200, "Give a weight from 0.1 to 200 tons."

// Salt that's piled on above a full hopper.
pub type HeapWeight = Tons where 0 <= it <= 3, "Give a heap from 0 to 3 tons."

const pounds_per_tenth_ton = 200

pub fn pounds_in(weight: Tons) -> Pounds {
  claim result.units == weight.units * 20_000

  Pounds(weight.units * pounds_per_tenth_ton)
}

expect pounds_in(1.5) == 3000
