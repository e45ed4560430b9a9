// What takes the bench's place once a pot has fallen or been finished.
import icons { Icon }
import ./game
import ./glazes { Glaze }
import ./grade { grade_of }
import ./phrases
import ./postcard { SavePicture }
import ./saves
import ./stars { Stars }
import ./surface { glazed }
import ./take_back { TakeBack }

// If this has Take back, its layout is one of the five things in style.css that keep that still.
pub view Collapse() {
  last_word = game.pot.coils.last()?.word else return
  lean = phrases.lean_figure(game.pot.clay.lean, game.pot.form.limit)

  <section class="ending" class.with-take-back={game.recipe.allows_take_back()}>
    <h2 tabindex="-1" autofocus>"The {game.pot.form.name} has collapsed"</h2>
    if game.recipe.allows_take_back() { <TakeBack/> }
    <p id="outcome">
      "{last_word} took the lean to {lean}, past the limit of {game.pot.form.limit}."
    </p>
    <p class="muted">
      if game.recipe.allows_mend() {
        "You can take that word off and go on. The mend will show as a seam of gold."
      } else {
        "This commission’s one mend has been used. Starting again gives fresh hints and a fresh mend."
      }
    </p>
    <div class="row">
      if game.recipe.allows_mend() {
        <button class="primary" on.click={game.mend()}>
          <Icon name={icons.bandage}/>"Mend it"
        </button>
      }
      <button on.click={game.start_again()}>"Start again"</button>
    </div>
  </section>
}

pub view Finish(on.another) {
  grade = grade_of(game.pot)

  <section class="ending">
    <h2 tabindex="-1" autofocus>"{grade.title} {game.pot.form.name}"</h2>
    <p><Stars count={grade.stars}/><span id="outcome">{phrases.summary(game.recipe)}</span></p>
    if phrases.delivery(game.recipe) is some(delivery) {
      <p id="delivery" class={if game.recipe.is_filled() { "success" } else { "warning" }}>
        {delivery}
        if saves.is_new_best { " " <b>"A new best!"</b> }
      </p>
    }
    <p class="inscription">{phrases.inscription(game.pot.coils)}</p>
    <div class="glazes" role="group" aria-label="Glaze">
      for glaze in Glaze.all {
        color = glazed(glaze).body
        <button
          class="plain"
          aria-pressed={game.recipe.glaze == glaze}
          on.click={game.glaze_with(glaze)}
        >
          <span style.--glaze="rgb({color.red} {color.green} {color.blue})"></span>
          {glaze.title}
        </button>
      }
    </div>
    <div class="row">
      <button class="primary" on.click={on.another()}>"Shelve it and make another"</button>
      <SavePicture recipe={game.recipe} label="Save a picture"/>
    </div>
  </section>
}
