// The player's finished pots, newest first.
import icons { Icon }
import widgets/dialog
import ./game
import ./grade { grade_of }
import ./phrases
import ./portrait { Portrait }
import ./postcard { SavePicture }
import ./saves
import ./stars { Stars }
import ./studio { Piece }

pub view Shelf() {
  <section class="shelf" aria-label="Your shelf" tabindex="-1">
    <h2>"Your shelf"</h2>
    if saves.shelf.is_empty() {
      <p class="muted">"A finished pot comes here when you start the next one."</p>
    }
    <ul>
      for piece in saves.shelf.reversed() { <ShelvedPot piece={piece}/> }
    </ul>
  </section>
}

pub fn ask_to_discard(number: Int, take name: Text) {
  if await dialog.confirm(
    "Smash {name.lower_ascii()}?",
    detail: "It can’t be mended.",
    accept: "Smash it",
    is_destructive: true,
  ) {
    game.discard(number)
  }
}

view ShelvedPot(piece: Piece) {
  live name = "{piece.recipe.glaze.title} {piece.recipe.form.name} no. {piece.number}"
  live pot = piece.recipe.pot()

  <li>
    <Portrait class="picture" recipe={piece.recipe}/>
    <h3>{@name}</h3>
    <p><Stars count={grade_of(@pot).stars}/>{phrases.summary(piece.recipe)}</p>
    if phrases.delivery(piece.recipe) is some(delivery) { <p class="delivery">{delivery}</p> }
    <details><summary>"Its words"</summary>{phrases.inscription(@pot.coils)}</details>
    <div class="row">
      <SavePicture
        class="ghost small"
        aria-label="Picture of {@name}"
        recipe={piece.recipe}
        label="Picture"
      />
      <button
        class="ghost small"
        aria-label="Smash {@name}"
        on.click={await ask_to_discard(piece.number, @name)}
      >
        <Icon name={icons.hammer}/>
        "Smash"
      </button>
    </div>
  </li>
}
