// A customer's limit, what would raise it, and how they came by it.
import ../../src/customers
import ./advice { Advice, HoldNotice }
import ./layout { Shell }
import ./limit_parts { CustomersLadder, History, LadderRules, LimitFigures }

view LimitScreen() at "/limit" in Shell {
  live allowance = await Server.customers.my_allowance()
  live hold = await Server.customers.my_hold()
  live moves = await Server.customers.my_moves()
  live advice = Advice { allowance: @allowance, hold: @hold }

  <title>"Your limit"</title>
  <div class="banner">
    <h1>{@advice.what_would_raise() else "You're over your limit."}</h1>
    <p>"Your limit is how much you can have on order before you've paid."</p>
  </div>
  <HoldNotice advice={@advice}/>
  <LimitFigures allowance={@allowance}/>
  <div class="columns">
    <section class="card stack">
      <h2>"Your place on the ladder"</h2>
      <CustomersLadder advice={@advice} here="You're here"/>
      <LadderRules/>
    </section>
    <section class="card stack">
      <h2>"How you got here"</h2>
      <History moves={@moves}/>
    </section>
  </div>
}
