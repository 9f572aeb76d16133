// The numbers and units that offers are made of. All of them are exact.

// Every number that's read is below this, so that the products of a conversion fit in an i128.
pub const number_limit = 1_000_000_000

pub type Count = Int where 1 <= it < number_limit

pub type Percent = Decimal(2)

// The share of a glazed weight that is ice.
pub type Glaze = Percent where 0 <= it < 100

// The share of a live animal's weight that is left in a cut.
pub type Yield = Percent where 0 < it <= 100

// 100%, in the units of a Percent.
pub const whole = 10_000

pub type Thousandths = Decimal(3)

// A weight as it was written, without its unit.
pub type Quantity = Thousandths where 0 < it < 1_000_000_000

// The weight of one live animal.
pub type Grams = Quantity

// A nanogram is the largest decimal unit that measures an ounce exactly.
pub table WeightUnit | nanograms: Int {
  g                  | 1_000_000_000
  kg                 | 1_000_000_000_000
  oz                 | 28_349_523_125
  lb                 | 453_592_370_000
}

pub table weight_unit(word: Str) -> WeightUnit? {
  "g"           => :g
  "kg" or "kgs" => :kg
  "oz"          => :oz
  "lb" or "lbs" => :lb
  else          => none
}

// The weight that a grade counts the pieces of.
pub table CountUnit | weight: WeightUnit {
  lb                | :lb
  kg                | :kg
}

pub type Money = Decimal(4)
pub type Amount = Money where 0 < it < 1_000_000_000

// What it costs to process and ship a kilogram of a cut, without ice, in the farm's currency.
pub type Cost = Money where 0 <= it < 1_000_000_000

pub type Factor = Decimal(8)

// What one unit of a currency is worth in the farm's own.
pub type Rate = Factor where 0 < it < 1_000_000_000

// A number as people write it, such as 1.8 and not 1.800.
pub fn short_text<D: Decimal>(value: D) -> Text { value.text().without_trailing_zeros() }
