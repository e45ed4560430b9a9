# Reviews

## 2027-01-09, at e3087aa

Tried in Chromium, with real clicks, taps and keys: 315 random moves in two tabs, with reloads,
against plain trigonometry (words, hints, mends, Take back and seams all agreed); a lean exactly on
the limit; double and repeated presses; odd text; windows from 360 by 640 to 1920 by 1080; the saved
picture of the longest words; full storage; a damaged save; a killed browser; a tab that's behind;
and tabs on the two older pages. With 100 bottles shelved, taking back a 16-word bottle took under
3 seconds in all.

### Bugs

**1. A best is lost for good if its pot is shelved while storage is full, though the pot is kept.**

- Input: with nothing saved, start Breakfast and play HONEY CREAM EVERYTHING CONVERSATION OLIVE.
  Fill the site's storage (`tab.set_storage_full(true)`, or a large key in localStorage). Play
  GRANDMOTHER, press Shelve it and make another, and start a vase. Free the storage, play LIP, and
  reload.
- Right answer: Breakfast shows "Best: ★★☆ in 6 words", and Picnic is open. README.md says that a
  best is never lost. There was room again before the reload, and the pot that earned it was saved.
- What it did: the shelf has the bowl, marked "Filled Breakfast.", but New pot says that Breakfast
  is "Not filled yet", and Picnic is locked again. Until the reload, New pot shows the best. The page
  does say "Your changes couldn't be saved on this device", but everything else was saved in the end.

**2. On a collapsed free pot, a second press of Take back takes no word, and from the keyboard it
topples the pot again.**

- Input: on a vase, play LIP LIFT MUMMY. Tab to Take back, and press Enter twice.
- Right answer: 3 letters, with LIFT in hand, as two presses give on a pot that's standing. The ticket
  says that each press takes one more word, and README.md that "from the keyboard the focus stays on
  the button".
- What it did: the first press leaves 7 letters, and moves the focus to the word field. The second
  plays MUMMY, and the vase has collapsed again, at 12 letters and a lean of 19.3.
- With a mouse or a finger, the second press misses too. At 1280 by 800, after LIP LIFT FIRE TALL
  MUMMY, a second click on the same spot took a tray word in hand. At 390 by 664, a second tap landed
  on Other words. Both left 15 letters.

### For the owner to decide

README.md names each of these. I saw them all.

- **A collapsed commission has no Take back.** On Breakfast, CREAM topples the bowl, and only Mend it
  and Start again are offered. Once the mend is used, one hasty Enter still costs the whole pot. The
  ticket offers Take back on any unfinished pot, commissions included.
- **A hint at the same height is no longer always free.** On Breakfast, play LIP, ask for a hint, take
  LIP back, play FIT and ask again: two of the three hints are gone.
- **A tab that's behind can finish a free pot by surprise, and that can't be taken back.** It shows a
  bowl of HONEY TABLE STILL LIGHT SPOON FIRE SILT BUTTER (39 letters), and has missed SOFT. It says
  that WHEEL "would leave a lean of 11.7", but Enter finishes the bowl, at 9.6, with no word about the
  other tab. README.md allows such a word because a toppling one can come off, but a finishing one can't.
- **A killed browser loses the latest moves, without warning.** Killed a second after LIFT and FIRE,
  it came back with just LIP. The ticket says that Take back is "saved at once".

README.md's two limits about tabs on older pages didn't show. Under `stet run`, each older page saved
nothing once the present one had been opened, and said that it couldn't save. The older of them did
turn Breakfast into a free pot after the site's storage had been cleared. I didn't try release builds.
