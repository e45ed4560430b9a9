import ./examples { example }

// Twelve Ms are the most that can be in hand, and no word's letters are larger.
test "the letters in hand are clear of each other and in the picture, at any height and spin" {
  form = each(Form.bowl, :jar, :vase, :bottle)
  zoom = zoom_for(form)
  var pot = Pot(form)
  for next in example(form).words {
    for degrees in 0..360 by 5 {
      beads = beads_of(pot, Pose { spin: F64(degrees) / 360.0 * tau }, "M".repeat(12))
      expect beads.size == 12
      for index, bead in beads {
        expect beads[..index].all(other => bead.at.distance_to(other.at) > 2.0 * bead.radius)
        expect (bead.at.x.abs() + bead.radius) * zoom <= scene_width / 2.0
        expect wheel_level + (bead.at.y - bead.radius) * zoom >= 0.0
        expect wheel_level + (bead.at.y + bead.radius) * zoom <= scene_height
      }
    }

    pot.add(next)
  }
}
