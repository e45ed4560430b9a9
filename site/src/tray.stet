// Words to try with a click, and the key to the letters' weights.
import icons { Icon }
import ./deal { deal }
import ./game
import ./hand
import ./letters { heaviest, letters_weighing, weight }

const seed_count = 1_000_000

pub view Tray() {
  var seed = Random.below(seed_count)
  live dealt = deal(game.pot, @seed)

  <div class="tools">
    <span class="muted">"Or try one of these"</span>
    <button class="ghost small" on.click={@seed += 1}>
      <Icon name={icons.shuffle}/>"Other words"
    </button>
    <button
      class="small"
      disabled={not game.recipe.allows_hint()}
      on.click={
        game.hold_hint()
        hand.offer_to_play(event)
      }
    >
      <Icon name={icons.lightbulb}/>"Hint"
    </button>
  </div>
  <div class="tray" role="group" aria-label="Words to try">
    for word in @dealt {
      <button
        class="plain"
        aria-label={word}
        aria-pressed={hand.word == word}
        on.click={
          hand.hold(word)
          hand.offer_to_play(event)
        }
      >
        for index, letter in word.bytes key index {
          <span style.--weight={weight(letter)}>"{Char(letter)}"</span>
        }
      </button>
    }
  </div>
}

pub view WeightKey() {
  <dl class="key" aria-label="What the letters weigh">
    for heft in 1..=heaviest {
      <div>
        <dt style.--weight={heft}>"{heft}"</dt>
        <dd>{letters_weighing(heft).utf8_lossy()}</dd>
      </div>
    }
  </dl>
}
