// What apartments and their use are measured in.

// In square meters. With the limit on a reading, this range keeps every estimate within an Int.
pub type Area = Decimal(2) where 1 <= it <= 10_000

// In whatever unit a building's meters count, such as kWh.
pub type Units = Decimal(2) where it >= 0
pub type Reading = Units where it <= 10_000_000
