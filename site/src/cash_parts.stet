// How a rider's cash is worded.
import ../../share/naira { naira }

// For a list of balances, in which a plain amount is what the rider owes.
pub fn balance_text(balance: Int) -> Text {
  if balance < 0 { "Shop owes {naira(-balance)}" } else { naira(balance) }
}

pub fn signed(amount: Int) -> Text { "{if amount < 0 { "−" } else { "+" }}{naira(amount.abs())}" }

// One of a `stats` list's figures.
pub view BalanceFigure(balance: Int, is_own: Bool, children: view() = view() {}) {
  <div>
    <dt>{who_owes(balance < 0, is_own)}</dt>
    <dd>{naira(balance.abs())}</dd>
    children()
  </div>
}

table who_owes(is_below_zero: Bool, is_own: Bool) -> Str {
  false | true  => "You owe"
  false | false => "They owe"
  true  | true  => "The shop owes you"
  true  | false => "The shop owes them"
}
