import icons { Icon }
import widgets/dialog
import widgets/toasts
import ./bench { Bench }
import ./book { Book }
import ./dial { Dial }
import ./ending { Collapse, Finish }
import ./game
import ./help { HelpDialog }
import ./new_pot { NewPotDialog }
import ./order { Order }
import ./readings { Readings }
import ./room { Room }
import ./saves
import ./scrap
import ./shelf { Shelf, ask_to_discard }
import ./speaker { BrowserSpeaker, Speaker }
import ./studio { Studio }

with Speaker = BrowserSpeaker {}

// A pot can only be smashed by way of the question.
claim never uses Studio.discard except [ask_to_discard]

// An unfinished pot of 12 letters or more can only be scrapped by way of its question.
claim never uses Studio.scrap except [scrap.ask]

// The shelf's claims are about a studio's methods, so nothing may swap in an empty one.
claim never uses Studio.new except [saves.saved_studio]

// Nor an empty book, which would lose the bests.
claim never uses Book.new except [saves.saved_book]

// The pots and the sound are only saved by the functions that save the bests with them.
claim never uses Storage.set except [saves.change_studio, saves.toggle_sound, saves.write_book]

view Page() {
  var is_choosing = false
  var is_reading_help = false

  <div class="page dark">
    <header>
      <hgroup>
        <h1>"Centering a Pot of Words"</h1>
        <p>
          <span class="motto">"An M is a fat lump of clay. An I is barely a pinch. "</span>
          <span id="goal">"Coil words to the top, and keep the arrow inside the red circle."</span>
        </p>
      </hgroup>
      <button
        class="ghost icon"
        aria-label="Sound"
        aria-pressed={saves.is_sound_on}
        on.click={saves.toggle_sound()}
      >
        <Icon name={if saves.is_sound_on { icons.volume_2 } else { icons.volume_x }}/>
      </button>
      <button class="ghost" aria-label="How to play" on.click={@is_reading_help = true}>
        <Icon name={icons.circle_question_mark}/>
        <span class="wide-only">"How to play"</span>
      </button>
      <button class="ghost commissions" on.click={@is_choosing = true}>
        <Icon name={icons.scroll_text}/>
        "Commissions"
      </button>
      <button on.click={@is_choosing = true}><Icon name={icons.amphora}/>"New pot"</button>
    </header>
    if saves.is_studio_unreadable {
      <p class="alert warning" role="alert">
        "Your saved pots couldn’t be read. If a newer version of the game saved them, reload the "
        "page. If you play on, that save will be put aside, and what’s here will take its place."
      </p>
    }
    if saves.is_book_unreadable {
      <p class="alert warning" role="alert">
        "Your bests couldn’t be read. If a newer version of the game saved them, reload the page. "
        "If you fill a commission, they’ll be put aside, and what’s here will take their place."
      </p>
    }
    <main
      class.finished={game.pot.stage() == :finished}
      class.commissioned={game.recipe.commission is not none}
    >
      <Room/>
      <Dial/>
      <Readings/>
      if game.recipe.commission is some(commission) { <Order commission={commission}/> }
      match game.pot.stage() {
        :growing => <Bench/>
        :collapsed => <Collapse/>
        :finished => <Finish on.another={@is_choosing = true}/>
      }
    </main>
    <Shelf/>
    <dialog.ConfirmDialog/>
    <toasts.ToastList class.at-top={@is_choosing}/>
    if @is_reading_help { <HelpDialog on.close={@is_reading_help = false}/> }
    if @is_choosing { <NewPotDialog on.close={@is_choosing = false}/> }
  </div>
}
