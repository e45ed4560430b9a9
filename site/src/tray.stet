// Words to try with a click.
import icons { Icon }
import ./deal { deal }
import ./game
import ./hand
import ./letters { weight }

const seed_count = 1_000_000

pub view Tray() {
  var seed = Random.below(seed_count)
  live dealt = deal(game.pot, @seed)

  <div class="tools">
    <span class="muted">"Or try one of these"</span>
    <button class="ghost small" on.click={@seed += 1}>
      <Icon name={icons.shuffle}/>"Other words"
    </button>
    <button
      class="small"
      disabled={not game.recipe.allows_hint()}
      on.click={
        game.hold_hint()
        hand.offer_to_play(event)
      }
    >
      <Icon name={icons.lightbulb}/>"Hint"
    </button>
  </div>
  <div class="tray" role="group" aria-label="Words to try">
    for word in @dealt {
      <button
        class="plain"
        aria-label={word}
        aria-pressed={hand.word == word}
        on.click={
          hand.hold(word)
          hand.offer_to_play(event)
        }
      >
        for index, letter in word.bytes key index {
          <span style.--weight={weight(letter)}>"{Char(letter)}"</span>
        }
      </button>
    }
  </div>
}
