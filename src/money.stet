// Amounts of money, which are exact to the cent.

pub type Money = Decimal(2)

// An amount that someone sends. The limit keeps every total exact, even in a client that reads JSON
// numbers as floats.
pub type Price = Money where 0 <= it <= 1_000_000_000

// A Price, or as much off.
pub type SignedPrice = Money where -1_000_000_000 <= it <= 1_000_000_000
