// A sum in the currency of one right's contract. The sums of different rights are never mixed.
pub type Money = Decimal(2)

// The value of an order, or of a part of one.
pub type Amount = Money where it > 0, "must be more than 0"

// What a distributor has to buy in a period. It's 0 for a period with no minimum.
pub type Quota = Money where it >= 0, "can't be negative"

// The largest sum that a Money can hold.
pub const largest: Money = 92_233_720_368_547_758.07
