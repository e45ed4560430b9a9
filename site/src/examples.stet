// A finished pot of each form, made by the same rules as the player's.
import ./forms { Form }
import ./glazes { Glaze }
import ./recipe { Recipe }

pub fn example(form: Form) -> Recipe {
  words = text_of(form).words().list().map(word => Text(word))
  Recipe { form, words, glaze: glaze_of(form) }
}

table glaze_of(form: Form) -> Glaze {
  :bowl   => :honey
  :jar    => :oxblood
  :vase   => :celadon
  :bottle => :cobalt
}

fn text_of(form: Form) -> Str {
  match form {
    :bowl => """
      LEEK SALT HONEY FILL BROTH SPOON MILK SOUP WARM SIP LENTIL
      """
    :jar => """
      VANILLA MINT APPLE DILL QUINCE PICKLE JELLY PEAR GINGER OLIVE CHILI PLUM FIG CHERRY LIME
      CLOVE THYME
      """
    :vase => """
      LIP LIFT FIRE TALL LITTLE TILT CLAY WHEEL HAND TURN LUMP STILL RIM WILLOW SLOW LILY
      CENTER LIGHT KILN STEADY WATER EARTH PINCH SOFT SILT COIL GLAZE
      """
    :bottle => """
      EEL LANTERN KELP GULL JETTY RIPPLE SILVER TWILIGHT FIREFLY STAR PEARL DRIFT FISH CLIFF
      WAVE LULL SAIL LULLABY SALT SHIP SKY STARFISH TIDE ISLE NIGHT INLET JELLYFISH DOLPHIN
      SKIFF LIGHTHOUSE WIND ISLAND
      """
  }
}

test "every example is a finished pot that uses all its words" (form: Form) {
  pot = example(form).pot()
  expect pot.stage() == :finished and pot.coils.size == example(form).words.size
}
