# Reviews

## 2027-01-09, at e3087aa

Tried in Chromium, with real clicks, taps and keys: 315 random moves in two tabs, with reloads,
against plain trigonometry (words, hints, mends, Take back and seams all agreed); a lean exactly on
the limit; double and repeated presses; odd text; windows from 360 by 640 to 1920 by 1080; the saved
picture of the longest words; full storage; a damaged save; a killed browser; a tab that's behind;
and tabs on the two older pages. With 100 bottles shelved, taking back a 16-word bottle took under
3 seconds in all.

### Bugs

**1. A best is lost for good if its pot is shelved while storage is full, though the pot is kept.**

- Input: with nothing saved, start Breakfast and play HONEY CREAM EVERYTHING CONVERSATION OLIVE.
  Fill the site's storage (`tab.set_storage_full(true)`, or a large key in localStorage). Play
  GRANDMOTHER, press Shelve it and make another, and start a vase. Free the storage, play LIP, and
  reload.
- Right answer: Breakfast shows "Best: ★★☆ in 6 words", and Picnic is open. README.md says that a
  best is never lost. There was room again before the reload, and the pot that earned it was saved.
- What it did: the shelf has the bowl, marked "Filled Breakfast.", but New pot says that Breakfast
  is "Not filled yet", and Picnic is locked again. Until the reload, New pot shows the best. The page
  does say "Your changes couldn't be saved on this device", but everything else was saved in the end.

**2. On a collapsed free pot, a second press of Take back takes no word, and from the keyboard it
topples the pot again.**

- Input: on a vase, play LIP LIFT MUMMY. Tab to Take back, and press Enter twice.
- Right answer: 3 letters, with LIFT in hand, as two presses give on a pot that's standing. The ticket
  says that each press takes one more word, and README.md that "from the keyboard the focus stays on
  the button".
- What it did: the first press leaves 7 letters, and moves the focus to the word field. The second
  plays MUMMY, and the vase has collapsed again, at 12 letters and a lean of 19.3.
- With a mouse or a finger, the second press misses too. At 1280 by 800, after LIP LIFT FIRE TALL
  MUMMY, a second click on the same spot took a tray word in hand. At 390 by 664, a second tap landed
  on Other words. Both left 15 letters.

### For the owner to decide

README.md names each of these. I saw them all.

- **A collapsed commission has no Take back.** On Breakfast, CREAM topples the bowl, and only Mend it
  and Start again are offered. Once the mend is used, one hasty Enter still costs the whole pot. The
  ticket offers Take back on any unfinished pot, commissions included.
- **A hint at the same height is no longer always free.** On Breakfast, play LIP, ask for a hint, take
  LIP back, play FIT and ask again: two of the three hints are gone.
- **A tab that's behind can finish a free pot by surprise, and that can't be taken back.** It shows a
  bowl of HONEY TABLE STILL LIGHT SPOON FIRE SILT BUTTER (39 letters), and has missed SOFT. It says
  that WHEEL "would leave a lean of 11.7", but Enter finishes the bowl, at 9.6, with no word about the
  other tab. README.md allows such a word because a toppling one can come off, but a finishing one can't.
- **A killed browser loses the latest moves, without warning.** Killed a second after LIFT and FIRE,
  it came back with just LIP. The ticket says that Take back is "saved at once".

README.md's two limits about tabs on older pages didn't show. Under `stet run`, each older page saved
nothing once the present one had been opened, and said that it couldn't save. The older of them did
turn Breakfast into a free pot after the site's storage had been cleared. I didn't try release builds.

## 2027-01-09, a second review, at ab01c5a

This looked where the first didn't, on release builds in Chromium. The code hasn't changed, so the
first review's two bugs are still open.

Tried: what covers what while a word is typed, in windows from 320 by 200 to 1366 by 625; a reset of
the GPU; older releases, in a tab left open and after a rollback; and shelves of 365 and 1,000 pots.
Nothing was wrong with 16 time zones (unknown ones too), six locales, blocked storage, Back to a
cached page, a frozen tab, a word that's still being composed, scrapping from the keyboard, or a double
click on Smash it. I read the whole word list. A search for a finished pot whose average is exactly
on a grade's line, where floats could decide its stars, found none.

### Bugs

**1. The completions can hide the warning that a word would finish a commission too soon.**

- Input: on a touch screen of 360 by 640, start Breakfast, and play HONEY TABLE STILL LIGHT SPOON FIRE
  SILT BUTTER SOFT. With the page at its top, tap the word field, type WATER, and press Enter.
- Right answer: before Enter, "WATER would reach the top and leave out CREAM" can be read, as it can
  at 390 by 664. README.md says that while such a word is in hand, "the page says which words it
  would leave out".
- What it did: WATERFALL, WATERCOLOR and WATERMELON opened above the field, and covered all of the
  warning and all of the forecast. What showed was a green forecast on the dial, and CREAM's "12.3
  stands". Enter finished the bowl with "Didn’t fill Breakfast: it missed CREAM", which can't be
  taken back.
- It's the same at 375 by 553. With a mouse at 940 by 800, three quarters of the warning is covered.
- It happens at the ticket's 390 by 664 too. With the same words on Market, the forecast is covered,
  and the warning is cut to "leave out LEMON, MANGO", without GUMBO.
- Free pots lose their forecast in the same way. At 375 by 553, on a vase of LIP LIFT, most of "MOON
  would topple it" is covered.

**2. After the browser resets its GPU, the shelf's pots and the dial are blank.** Nothing saved is lost.

- Input: finish a bowl with HONEY CREAM EVERYTHING CONVERSATION OLIVE GRANDMOTHER, start a vase, and
  play LIP LIFT. Then reset the GPU, as a driver's crash does. I sent DevTools' `Browser.crashGpuProcess`
  to a Chromium that was started with `--use-angle=swiftshader --use-gl=angle
  --enable-unsafe-swiftshader --ignore-gpu-blocklist --enable-gpu-rasterization`.
- Right answer: the pictures come back, as the pot on the wheel does. The browser restored every
  canvas, and the brief has an arrow that shows the lean.
- What it did: the dial, with its arrow and limit, was gone until the next letter was typed. The
  shelved bowl and the four pots on the wall were gone until a reload, with no word of why.

### For the owner to decide

- **In a short, narrow window, the dial and the word field can't be seen together.** On a phone held
  sideways, at 844 by 390, the dial runs from 131 to 524 pixels down the page, and the field starts
  at 674. It's much the same at 960 by 540, which is 1920 by 1080 zoomed to 200%. Working by eye then
  means scrolling for each word. At 320 by 200, which is 1280 by 800 at 400%, New pot's footer covers
  all but 7 pixels of its choices. No ticket asks for these sizes.
- **A year of daily pots takes about 8 seconds to open.** That's 365 vases without a GPU, and 1,000
  took about 20. README.md names this limit. Once the page was open, a word took under a second.
- **Rolling the site back loses part of a save, without warning.** With the release at 9cef760 put
  back, one word turned Market into a free bowl, and took "Filled Breakfast." off a shelved pot. They
  stayed that way once the present release returned. With the one at e22d8f4, a seam that had gone
  was saved again. README.md says this of tabs that still have an older page, but those did no harm:
  they refused any save that would lose something, and said that they couldn't save.
