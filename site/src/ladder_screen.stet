// Where the manager edits the ladder.
import calls
import editing { Draft }
import icons { Icon }
import widgets/toasts
import ../../share/ladder { Ladder, max_rungs, min_rungs }
import ../../src/limits { Effect }
import ./layout { Shell }
import ./limit_parts { LadderChart }

view LadderScreen() at "/ladder" in Shell {
  live saved = await Server.limits.to_edit()
  var draft = Draft.of(@saved)

  <title>"The ladder"</title>
  <hgroup>
    <h1>"The ladder"</h1>
    <p>"How much a customer may have on order unpaid. Everyone starts on rung 1."</p>
  </hgroup>
  <div class="columns">
    <form
      class="card"
      edits={edit @draft}
      key="ladder"
      on.submit={
        await Server.limits.update(form)
        toasts.show("The ladder is saved.", kind: :success)
      }
    >
      <RungButtons draft={edit @draft}/>
      for i in reverse 0..@draft.limits.size {
        <div>
          <label class="rung-field">
            "Rung {i + 1}"
            <span class="input">
              <span aria-hidden="true">"₦"</span>
              <input inputmode="numeric" value={edit @draft.limits[i]} required/>
            </span>
          </label>
        </div>
      }
      <footer>
        <button type="button" on.click={form.reset()}>"Undo my changes"</button>
        <button class="primary">"Save the ladder"</button>
      </footer>
    </form>
    <Preview ladder={@draft.value()} saved={@saved}/>
  </div>
}

view RungButtons(edit draft: Draft<Ladder>) {
  <div class="row">
    <button
      type="button"
      class="ghost small"
      disabled={@draft.limits.size >= max_rungs}
      on.click={_ = @draft.limits.add()}
    >
      <Icon name={icons.plus}/>
      "Add a rung"
    </button>
    <button
      type="button"
      class="ghost small"
      disabled={@draft.limits.size <= min_rungs}
      on.click={_ = @draft.limits.pop()}
    >
      <Icon name={icons.minus}/>
      "Remove the highest"
    </button>
  </div>
}

// `ladder` is none while what's typed isn't a valid one.
view Preview(ladder: Ladder?, saved: Ladder) {
  live latest = Server.limits.effect_of(ladder else saved)
  live shown = calls.keep_previous(@latest)

  <section class="card stack">
    <h2>
      if ladder is none or ladder == saved {
        "Where customers stand"
      } else {
        "Where customers would stand"
      }
    </h2>
    if @shown.value is some(effect) {
      if effect.ladder != saved { <p class="alert effect">{wording_of(effect)}</p> }
      if effect.shuts_out_newcomers {
        <p class="alert warning">
          "Everything on sale costs more than rung 1 allows, so a new customer couldn't order."
        </p>
      }
      <LadderChart ladder={effect.ladder}>
        view remark(rung) {
          count = effect.on_each_rung.get(rung - 1) else return
          if count > 0 { "{count.with_noun("customer", "customers")}" }
        }
      </LadderChart>
    }
  </section>
}

fn wording_of(effect: Effect) -> Text {
  raised = effect.raised.with_noun("limit", "limits")
  over = effect.over_limit.with_noun("customer", "customers")
  "Saving would raise {raised} and lower {effect.lowered}, and leave {over} over their limit."
}
