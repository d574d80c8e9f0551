// Where the manager edits the ladder.
import editing { Draft }
import icons { Icon }
import widgets/toasts
import ../../share/ladder { Ladder, max_rungs, min_rungs }
import ../../src/limits
import ./layout { Shell }

view LadderScreen() at "/ladder" in Shell {
  live saved = await Server.limits.current()
  var draft = Draft.of(@saved)

  <title>"The ladder"</title>
  <hgroup>
    <h1>"The ladder"</h1>
    <p>"How much a customer may have on order unpaid. Everyone starts on rung 1."</p>
  </hgroup>
  <form
    class="card ladder-form"
    edits={edit @draft}
    key="ladder"
    on.submit={
      await Server.limits.update(form)
      toasts.show("The ladder is saved.", kind: :success)
    }
  >
    for i, _ in @draft.limits key i {
      <div>
        <label class="rung-field">
          "Rung {i + 1}"
          <span class="input">
            <span aria-hidden="true">"₦"</span>
            <input inputmode="numeric" value={edit @draft.limits[i]} required/>
          </span>
        </label>
      </div>
    }
    <RungButtons draft={edit @draft}/>
    <footer>
      <button type="button" on.click={form.reset()}>"Undo my changes"</button>
      <button class="primary">"Save the ladder"</button>
    </footer>
  </form>
}

view RungButtons(edit draft: Draft<Ladder>) {
  <div class="row">
    <button
      type="button"
      class="ghost small"
      disabled={@draft.limits.size >= max_rungs}
      on.click={_ = @draft.limits.add()}
    >
      <Icon name={icons.plus}/>
      "Add a rung"
    </button>
    <button
      type="button"
      class="ghost small"
      disabled={@draft.limits.size <= min_rungs}
      on.click={_ = @draft.limits.pop()}
    >
      <Icon name={icons.minus}/>
      "Remove the highest"
    </button>
  </div>
}
