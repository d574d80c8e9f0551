// The drawings of a limit and of the ladder, which customers and the manager share.
import icons { Icon }
import ../../share/allowance { Allowance }
import ../../share/ladder { Ladder }
import ../../share/naira { naira }
import ../../share/parcel { status_after }
import ../../src/customers { Move }
import ./advice { Advice }
import ./order_parts { StatusBadge, day_of }

fn percent(part: Int, whole: Int) -> Int { part * 100 / whole }

// The top rung is drawn first. `remark` draws whatever goes beside a rung.
pub view LadderChart(ladder: Ladder, current: Int = 0, remark: view(Int)) {
  <ol class="ladder" aria-label="The ladder">
    for rung in reverse 1..=ladder.top() {
      limit = ladder.limit_at(rung)
      <li class.reached={rung < current} aria-current={if rung == current { "step" }}>
        <span class="rung">"{rung}"</span>
        <strong class="number">{naira(limit)}</strong>
        <span class="remark">remark(rung)</span>
        <span class="bar" style.width="{percent(limit, ladder.limit_at(ladder.top()))}%"></span>
      </li>
    }
  </ol>
}

pub view CustomersLadder(advice: Advice, here: Str) {
  allowance = advice.allowance

  <LadderChart ladder={allowance.ladder} current={allowance.rung}>
    view remark(rung) {
      if rung == allowance.rung {
        <span class="badge primary">{here}</span>
      } else if advice.way_up_to(rung) is some(way) {
        {way}
      } else if rung == allowance.rung_if(:refused) {
        <span class="danger">"After a refusal"</span>
      }
    }
  </LadderChart>
}

pub view LadderRules() {
  <ul class="rules">
    <li><Icon name={icons.arrow_up} class="success"/>"Accept a parcel, and you go up one rung."</li>
    <li>
      <Icon name={icons.arrow_down} class="danger"/>"Refuse one at the door, and you go down two."
    </li>
    <li><Icon name={icons.equal}/>"If the fault is ours, you stay where you are."</li>
  </ul>
}

// How much of a limit is on order, and how much more a basket would take.
pub view LimitMeter(allowance: Allowance, basket: Int = 0) {
  live whole = max(allowance.limit(), allowance.unpaid + basket)

  <div class="meter" class.over={@whole > allowance.limit()} aria-hidden="true">
    <span class="on-order" style.width="{percent(allowance.unpaid, @whole)}%"></span>
    <span class="in-basket" style.width="{percent(basket, @whole)}%"></span>
  </div>
}

pub view LimitFigures(allowance: Allowance) {
  <dl class="stats">
    <div>
      <dt>"Limit"</dt>
      <dd>{naira(allowance.limit())}</dd>
      <dd>"Rung {allowance.rung} of {allowance.ladder.top()}"</dd>
    </div>
    <div><dt>"On order, unpaid"</dt><dd>{naira(allowance.unpaid)}</dd></div>
    <div>
      <dt>"Left to order"</dt>
      <dd>{naira(allowance.left())}</dd>
      if allowance.excess() > 0 {
        <dd class="danger">"{naira(allowance.excess())} over the limit"</dd>
      }
    </div>
  </dl>
}

pub view History(moves: List<Move>) {
  if moves.is_empty() {
    <p class="muted">"No parcel has been accepted or refused yet."</p>
  }
  <ul class="list orders history">
    for move in moves {
      <li>
        <span
          class="thumbnail"
          class.up={move.to_rung > move.from_rung}
          class.down={move.to_rung < move.from_rung}
        >
          <Icon name={arrow_for(move)}/>
        </span>
        <div class="grow">
          <a href="/orders/{move.number}">{wording_of(move)}</a>
          <small>
            "Order {move.number} · {day_of(move.at)}"
            if move.is_corrected { " · corrected" }
          </small>
        </div>
        <StatusBadge status={status_after(move.outcome)} dispute={move.dispute}/>
      </li>
    }
  </ul>
}

fn arrow_for(move: Move) -> icons.Drawing {
  if move.to_rung == move.from_rung { return icons.equal }
  if move.to_rung > move.from_rung { icons.arrow_up } else { icons.arrow_down }
}

fn wording_of(move: Move) -> Text {
  if move.to_rung == move.from_rung { return "Stayed on rung {move.to_rung}" }
  direction = if move.to_rung > move.from_rung { "Up" } else { "Down" }
  "{direction} from rung {move.from_rung} to {move.to_rung}"
}
