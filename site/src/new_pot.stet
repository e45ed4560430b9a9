// The dialog in which the player chooses what to make.
import widgets/dialog
import ./examples { example }
import ./forms { Form }
import ./game
import ./portrait { Portrait }

pub view NewPotDialog(on.close) {
  var form = game.pot.form
  var is_by_eye = game.recipe.is_by_eye

  <dialog.Dialog class="new-pot" aria-label="A new pot" on.close={on.close()}>
    <form
      on.submit={
        game.start(:free(@form), @is_by_eye)
        on.close()
      }
    >
      <h2>"What will you make?"</h2>
      <div class="forms" role="radiogroup" aria-label="Form">
        for choice in Form.all {
          <label>
            <Portrait class="picture" recipe={example(choice)}/>
            <span>
              <input
                type="radio"
                name="form"
                aria-label={choice.title}
                checked={@form == choice}
                on.change={@form = choice}
              />
              {choice.title}
            </span>
            <small>"{choice.letters_needed()} letters"<br/>"limit {choice.limit}"</small>
          </label>
        }
      </div>
      <label>
        <input type="checkbox" role="switch" checked={edit @is_by_eye}/>
        "Work by eye, with no forecast of a word’s lean"
      </label>
      if game.pot.stage() != :finished and not game.pot.coils.is_empty() {
        <p class="warning">"Starting will scrap the {game.pot.form.name} that’s on the wheel."</p>
      }
      <footer>
        <button type="button" on.click={on.close()}>"Cancel"</button>
        <button class="primary">"Start"</button>
      </footer>
    </form>
  </dialog.Dialog>
}
