// What the player's device is like.

pub var has_touch_screen = Window.matches_media("(pointer: coarse)")

pub fn prefers_stillness() -> Bool { Window.matches_media("(prefers-reduced-motion: reduce)") }
