// Money is counted in whole naira, since nobody pays a rider in kobo.

pub fn naira(amount: Int) -> Text { "₦{amount.with_commas()}" }

expect naira(0) == "₦0"
expect naira(1_250_000) == "₦1,250,000"
