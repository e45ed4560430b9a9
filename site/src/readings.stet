// The figures beside the dial.
import ./game
import ./phrases

pub view Readings() {
  form = game.pot.form
  placed = game.pot.clay.letters.size

  <div class="readings">
    <dl>
      <div>
        <dt>"Lean"</dt>
        <dd id="lean">
          <b>{phrases.lean_figure(game.pot.clay.lean, form.limit)}</b>
          " of {form.limit} allowed"
        </dd>
      </div>
      <div>
        <dt>{form.title}</dt>
        <dd id="height">
          <b>"{placed}"</b>
          if placed <= form.letters_needed() { " of {form.letters_needed()}" }
          " letters"
        </dd>
      </div>
    </dl>
    <progress aria-label="Height" max={form.letters_needed()} value={placed}></progress>
    if game.pot.stage() == :growing {
      <p id="advice" class="advice">{phrases.advice(game.pot)}</p>
    } else if game.recipe.allows_take_back() {
      // This is one of the five things in style.css that keep Take back still.
      <p class="advice"></p>
    }
  </div>
}
