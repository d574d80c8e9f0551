// A customer's limit, what would raise it, and how they came by it.
import ../../share/allowance { Allowance }
import ../../share/naira { naira }
import ../../src/customers
import ./layout { Shell }
import ./limit_parts { CustomersLadder, History, HoldNotice, LadderRules, LimitFigures }

view LimitScreen() at "/limit" in Shell {
  live allowance = await Server.customers.my_allowance()
  live hold = await Server.customers.my_hold()
  live moves = await Server.customers.my_moves()

  <title>"Your limit"</title>
  <div class="banner">
    <h1>
      if @hold is none { "{what_would_raise(@allowance)}" } else { "You're over your limit." }
    </h1>
    <p>"Your limit is how much you can have on order before you've paid."</p>
  </div>
  <HoldNotice hold={@hold}/>
  <LimitFigures allowance={@allowance}/>
  <div class="columns">
    <section class="card stack">
      <h2>"Your place on the ladder"</h2>
      <CustomersLadder allowance={@allowance} here="You're here" advises={@hold is none}/>
      <LadderRules/>
    </section>
    <section class="card stack">
      <h2>"How you got here"</h2>
      <History moves={@moves}/>
    </section>
  </div>
}

pub fn what_would_raise(allowance: Allowance) -> Text {
  if allowance.rung == allowance.ladder.top() { return "You're on the top rung. Thank you!" }
  "Accept your next parcel, and your limit rises to {naira(allowance.limit_if(:accepted))}."
}
