// Where the player chooses the next word.
import widgets/combobox
import ./device
import ./game
import ./hand
import ./phrases
import ./take_back { TakeBack }
import ./tray { Tray }
import ./weight_key { WeightKey }
import ./words

const most_completions = 6

pub view Bench() {
  live completions =
    words.starting_with(hand.word).filter(word => word != hand.word and not game.pot.has_used(word))
  live is_dead_end =
    game.pot.has_used(hand.word) or (not hand.word.is_empty() and @completions.is_empty())
  live would_topple = hand.forecast is some(lean) and lean.passes(game.pot.form.limit)

  <section class="bench" aria-label="The next word">
    <p
      id="verdict"
      role="status"
      tabindex="-1"
      class.danger={@would_topple or hand.complaint is not none}
    >
      if hand.complaint is some(complaint) {
        {complaint}
      } else if hand.forecast is some(lean) {
        {phrases.forecast(game.pot, hand.word, lean)}
      } else if hand.is_playable {
        "{hand.word} is in the list. The rest is up to your eye."
      } else if @is_dead_end and phrases.objection(game.pot, hand.word) is some(objection) {
        <span class="muted">{objection}</span>
      } else {
        <span class="muted">"Type a word to see where its weight would land."</span>
      }
    </p>
    <form on.submit={game.play()}>
      <TakeBack/>
      <combobox.Combobox
        id="word"
        aria-label="Your word"
        placeholder="Type a word"
        autofocus={not device.has_touch_screen}
        maxlength="16"
        autocapitalize="characters"
        spellcheck="false"
        no_options=""
        popup_class="completions"
        text={hand.typed}
        options={@completions[..min(@completions.size, most_completions)]}
        on.input={hand.hold(value)}
        on.pick={hand.hold(value)}
      >
        view row(word) { {word} }
      </combobox.Combobox>
      <button class={if @would_topple { "danger" } else { "primary" }}>
        "Coil it"
      </button>
    </form>
    <Tray/>
    <WeightKey/>
  </section>
}
