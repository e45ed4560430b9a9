// The commission on the wheel, with each word that it orders.
import icons { Icon }
import ./commissions { Commission }
import ./game
import ./hand
import ./outlook
import ./phrases

pub view Order(commission: Commission) {
  live is_growing = game.pot.stage() == :growing
  live is_forecast = @is_growing and not game.recipe.is_by_eye
  live missing = commission.missing_from(game.pot)
  live left_out = outlook.left_out(commission, game.pot, hand.word, game.recipe.is_by_eye)

  <section class="order" aria-label="The commission">
    <h2>{phrases.title(commission)}</h2>
    <p id="allowance">{phrases.allowance(game.recipe)}</p>
    <ul>
      for word in commission.words() {
        <li>
          if not @missing.has(word) {
            <span class="tile placed">
              <b>{word}</b>
              <small><Icon name={icons.check}/>" placed"</small>
            </span>
          } else {
            <button
              class="plain tile"
              aria-pressed={hand.word == word}
              disabled={not @is_growing}
              on.click={
                hand.hold(word)
                hand.offer_to_play(event)
              }
            >
              <b>{word}</b>
              if @is_forecast { <Forecast word={word}/> }
            </button>
          }
        </li>
      }
    </ul>
    if @is_growing {
      <p id="outlook" role="status">
        if not @left_out.is_empty() {
          <strong class="warning">
            "{hand.word} would reach the top and leave out {phrases.listing(@left_out)}."
          </strong>
        } else if @missing.is_empty() {
          "Every word is placed. Now reach the top."
        } else if not @is_forecast {
          "Place every word before the top."
        } else if outlook.looks_past(game.pot, hand.word) and @missing != [hand.word] {
          "The lean that each would leave straight after {hand.word}."
        } else {
          "The lean that each would leave if played now."
        }
      </p>
    }
  </section>
}

view Forecast(word: Str) {
  lean = outlook.forecast(game.pot, hand.word, word)
  would_topple = lean.passes(game.pot.form.limit)

  <small class.danger={would_topple}>
    {phrases.lean_figure(lean, game.pot.form.limit)}
    if would_topple { " topples" } else { " stands" }
  </small>
}
