// The manager's screens for setting up a game and editing one.
import calls
import editing { Draft }
import router
import widgets/dialog
import ../../share/details { Details }
import ../../src/games
import ./layout { Field, Shell }

table Closing     | label: Str {
  at_kickoff      | "At kickoff"
  at_another_time | "At another time"
  by_hand         | "When I lock the grid"
}

view NewGame() at "/new-game" in Shell {
  live allowance = await Server.games.usual_allowance()
  var draft = Draft<Details>.blank().preset((edit new) => new.allowance.set(@allowance))
  var closing = Closing.at_kickoff

  fn with_closing_time(typed: Details) -> Details {
    if @closing is :at_kickoff { Details { ..typed, closing_time: typed.kickoff } } else { typed }
  }

  <title>"Set up a game"</title>
  <form
    class="game-form"
    edits={edit @draft}
    key={1}
    on.submit={
      id = await Server.games.create(with_closing_time(form))
      form.reset()
      router.push("/games/{id}")
    }
  >
    <h1>"Set up a game"</h1>
    <GameFields details={edit @draft}>
      <label>
        "Claims close"
        <select value={edit @closing} on.change={@draft.closing_time.set(none)}>
          for choice in Closing.all { <option value={choice.name}>{choice.label}</option> }
        </select>
      </label>
      if @closing is :at_another_time {
        <Field
          label="Closing time"
          type="datetime-local"
          value={edit @draft.closing_time}
          required
        />
      }
    </GameFields>
    <footer>
      <button class="primary">"Open the grid"</button>
      <button type="button" on.click={router.push("/")}>"Cancel"</button>
    </footer>
  </form>
}

view EditGame(id: Text) at "/games/{id}/edit" in Shell {
  live setup = await Server.games.setup(id)
  live decision = calls.deciding_on(@setup)
  var draft = Draft.of(@setup.details)

  // Disabling a field doesn't take back what was typed in it.
  task restore_locked_terms {
    run while @setup.is_locked

    @draft.teams.set(@setup.details.teams)
    @draft.allowance.set(@setup.details.allowance)
    @draft.prizes.set(@setup.details.prizes)
    @draft.closing_time.set(@setup.details.closing_time)
  }

  action delete() {
    skip if running

    question = "Delete {@setup.details.teams.matchup()}?"
    detail = "Any squares that have been claimed go with it."
    if await dialog.confirm(question, detail, accept: "Delete", is_destructive: true) {
      await Server.games.delete(@decision.seen)
      router.push("/")
    }
  }

  <title>"Edit the game"</title>
  <form
    class="game-form"
    edits={edit @draft}
    key={id}
    on.submit={
      await Server.games.update(id, form)
      router.push("/games/{id}")
    }
  >
    <h1>"Edit the game"</h1>
    if @setup.is_locked {
      <p class="alert">"The grid is locked, so only the title and the kickoff can change."</p>
    }
    <GameFields details={edit @draft} is_locked={@setup.is_locked}>
      <div class="stack closing">
        <Field
          label="Closing time"
          type="datetime-local"
          value={edit @draft.closing_time}
          disabled={@setup.is_locked}
        />
        if not @setup.is_locked and @draft.closing_time.text() != "" {
          <small class="muted">"Moving the kickoff doesn't move the closing time."</small>
          <button type="button" class="link" on.click={@draft.closing_time.set(none)}>
            "Remove the closing time"
          </button>
        }
      </div>
    </GameFields>
    <footer>
      <button class="primary">"Save"</button>
      <button type="button" on.click={router.push("/games/{id}")}>"Cancel"</button>
      if not @setup.is_locked {
        <button type="button" class="ghost danger end" on.click={delete()}>
          "Delete this game"
        </button>
      }
    </footer>
  </form>
}

// `children` are the fields for the closing time.
view GameFields(edit details: Draft<Details>, children: view(), is_locked: Bool = false) {
  <section class="card stack">
    <h2>"The game"</h2>
    <div class="pair">
      <Field label="Away team" value={edit @details.teams.away} disabled={is_locked} required/>
      <Field label="Home team" value={edit @details.teams.home} disabled={is_locked} required/>
      <Field label="Title" placeholder="Week 12" value={edit @details.title} required/>
      <Field label="Kickoff" type="datetime-local" value={edit @details.kickoff} required/>
      <Field
        label="Squares for each customer"
        type="number"
        value={edit @details.allowance}
        disabled={is_locked}
        required
      />
      children()
    </div>
  </section>
  <section class="card stack">
    <hgroup>
      <h2>"The prizes"</h2>
      <p>"If nobody has claimed a winning square, its prize passes to the next quarter."</p>
    </hgroup>
    <div class="pair">
      <Field
        label="1st quarter"
        placeholder="Box of donuts"
        value={edit @details.prizes.first}
        disabled={is_locked}
        required
      />
      <Field label="2nd quarter" value={edit @details.prizes.second} disabled={is_locked} required/>
      <Field label="3rd quarter" value={edit @details.prizes.third} disabled={is_locked} required/>
      <Field label="4th quarter" value={edit @details.prizes.fourth} disabled={is_locked} required/>
    </div>
  </section>
}
