// Where the player chooses the next word.
import widgets/combobox
import ./game
import ./phrases
import ./take_back { TakeBack }
import ./tray { Tray, WeightKey }
import ./words

const most_completions = 6

pub view Bench() {
  live completions =
    words.starting_with(game.word).filter(word => word != game.word and not game.pot.has_used(word))
  live is_dead_end =
    game.pot.has_used(game.word) or (not game.word.is_empty() and @completions.is_empty())
  live would_topple = game.forecast is some(lean) and lean.passes(game.pot.form.limit)

  <section class="bench" aria-label="The next word">
    <p
      id="verdict"
      role="status"
      tabindex="-1"
      class.danger={@would_topple or game.complaint is not none}
    >
      if game.complaint is some(complaint) {
        {complaint}
      } else if game.forecast is some(lean) {
        {phrases.forecast(game.pot, game.word, lean)}
      } else if game.is_playable {
        "{game.word} is in the list. The rest is up to your eye."
      } else if @is_dead_end and phrases.objection(game.pot, game.word) is some(objection) {
        <span class="muted">{objection}</span>
      } else {
        <span class="muted">"Type a word to see where its weight would land."</span>
      }
    </p>
    <form on.submit={game.play()}>
      <TakeBack/>
      <combobox.Combobox
        id="word"
        aria-label="Your word"
        placeholder="Type a word"
        autofocus={not game.has_touch_screen}
        maxlength="16"
        autocapitalize="characters"
        spellcheck="false"
        no_options=""
        popup_class="completions"
        text={game.typed}
        options={@completions[..min(@completions.size, most_completions)]}
        on.input={game.hold(value)}
        on.pick={game.hold(value)}
      >
        view row(word) { {word} }
      </combobox.Combobox>
      <button class={if @would_topple { "danger" } else { "primary" }}>
        "Coil it"
      </button>
    </form>
    <Tray/>
    <WeightKey/>
  </section>
}
