# Centering a Pot of Words

A word game on a potter's wheel. Each word continues a coil of clay around twelve positions, and
every letter has a weight: an M is a fat lump, and an I is barely a pinch. Keep the pot centered
until it's tall enough, and it's fired with your words all over it.

    stet run --watch    # serves it at http://127.0.0.1:8080
    stet test           # needs Node 22.15 or later, and Chromium. --scripts adds test/
    stet prove
    stet release        # writes the site to site/dist

It's written in Stet, whose pages are experimental. It has only been tried in Chromium.

## What the owner has settled

- **A collapsed commission has no Take back.** Taking off the word that toppled it is a mend, and it
  has only one. On a collapsed free pot, a mend differs from Take back only by its seam and its
  count.
- **A hint is free again only on the very same words.** At the same height on other words it's a new
  hint, or a commission could have any number.
- **Three limits stay:** a killed browser, a very large shelf, and a tab that has missed a save and
  finishes a free pot unawares. They're under Limits.

## Playing

Type a word or pick one from the tray, and the dial shows where its letters would land and the lean
that it would leave. Aim the heavy letters at the green arc, opposite the arrow, and press Enter. If
the arrow passes the red circle, the pot collapses. To turn it by hand, drag it, or tab to it and
use the left and right arrows.

**The completions never hide what the page says about the word in hand.** They're one row, below the
field, and if the window ends there, they're out of sight until the page is scrolled.

**New pot** offers four free forms, the commissions below, and working by eye, which hides the
forecast. A finished pot gets a grade and a glaze, and can be saved as a picture. The wheel, the
shelf and the bests are kept in the browser. If the browser resets its graphics, every picture comes
back by itself.

**Take back** takes the last word off an unfinished pot, and puts it in hand in place of what was
there. Each press takes one more, down to the bare wheel, and is saved at once. The pot is as it was
before that word, and a seam of gold at the word's end goes with it. It's free: it isn't counted or
limited, and the grade and the count of words come from the words that stay. Hints and mends that
were used stay used, and the ending still counts them. A collapsed commission has to be mended first.
Three things must always hold:

- Each press of Take back removes one word, and never plays one.
- Take back removes the last word and no other, and the lean then comes from all the clay that's left.
- A finished pot never loses a word.

**Scrapping asks first.** Start again, and Start in New pot, ask before they scrap an unfinished pot
of 12 letters or more, counting a word that toppled it. The question opens on Keep it, and that or
Escape leaves the pot and the word in hand as they were. If another tab has changed the wheel since
the question opened, a yes scraps nothing, and the page says that the pot has changed.

**The tray always has a way on,** if there is one. Three of its twelve words leave the lean within
half the limit. Where fewer than three unused words do, it has all of those, and makes up the three
with words that leave the pot standing, as far as there are any. They're drawn by chance, so they
aren't a free hint.

**The smallest window that the page is laid out for is 320 by 568, or 568 by 320 sideways.** In any
window that large, the whole dial, the lean, the forecast, the word field and Take back can be seen
together, with a commission's words and its warning. That may take one scroll, and the tray may be
below. In a short window the dial is beside the field.

A pot with more letters than its form needs gives its height as just "121 letters".

| Form | Letters to finish | Limit |
|-|-:|-:|
| Bowl | 48 | 20 |
| Jar | 84 | 18 |
| Vase | 120 | 15 |
| Bottle | 168 | 11 |

| Weight | 1 | 2 | 3 | 4 | 5 | 6 | 7 | 8 | 9 |
|-|-|-|-|-|-|-|-|-|-|
| Letters | I | J L | F T Y | C E P V | A K S U X Z | D H N O R | B G Q | W | M |

## Commissions

A commission orders heavy words, which may come in any order, among any others. It's **filled** when
a pot that was started for it finishes with all of them placed. A word that topples the pot isn't
placed, and a free pot fills nothing. New pot has the book, in which the first two unfilled
commissions are open, as are all the filled ones.

| Commission | Form | Words |
|-|-|-|
| Breakfast | Bowl | HONEY CREAM |
| Market | Bowl | LEMON MANGO GUMBO |
| Picnic | Jar | BREAD MEADOW SUMMER |
| Museum | Jar | MUMMY TOMB CROWN MAMMOTH |
| Florist | Vase | GARDEN BLOOM BRAMBLE |
| Stargazer | Vase | MOON COMET SHADOW COSMOS |
| Sailor | Bottle | WAVE WHALE RAINBOW |
| Sorcerer | Bottle | WIZARD MAGIC THUNDER STORM |

- **Today's commission** is always open. Its form and three different words follow from the local
  date alone. Each would topple the bare wheel, and none was ordered the day before. A pot keeps its
  commission past midnight, and counts for that commission's date.
- **Each missing word shows the lean that it would leave,** and whether it would topple the pot. If
  another word is in hand, and would leave the pot growing, that's for straight after it. By eye,
  it's hidden. A click takes a missing word in hand.
- **A word that would finish the pot too soon** can be played, but while it's in hand the page says
  which words it would leave out, even by eye. That pot is graded and shelved as usual.
- **There are three hints and one mend.** Asking again on the same words is free, even if they were
  taken back and played again. Start again begins the same commission, with fresh ones.
- **The book keeps each commission's best:** most stars, then fewest words. It counts as soon as the
  pot finishes, and outlasts smashing it. A tie isn't a new best. Each date has its own, and the book
  shows today's, and how many dates have been filled.
- **A best that there's no room for is kept by the next save** of any kind, even if its pot has been
  smashed. If the book lacks the best of a pot on the wheel or the shelf, it gets it from that pot.
- The ending, the shelf and the saved picture name the commission, and say whether it was filled.
- By eye, any word that would reach the top with ordered words missing gets the warning, even one
  that would topple the pot. Otherwise the lack of a warning would give that away.
- A commission's first filling is a new best. Pots made by eye share the same bests.
- The daily forms take turns, and each has 30 words of its own, in daily.stet. A saved pot holds only
  its date, so changing those would change old pots, and a test fails.
- A daily commission is named by its date. New pot offers only today's, and changes at midnight even
  while it's open. Start again, which only a collapse offers, is the one way to retry an older one.
- The Commissions button at the top opens New pot.
- A tab that has missed another's save plays no word on a commission. The word stays in hand.

Three things must always hold:

- A commission is only filled by a pot started for it, finished with all its words, within three
  hints and one mend.
- Every commission offered, on any date, can be filled without a hint or a mend.
- A best is never lost or made worse. If a pot that filled a commission has been saved, the book's
  best is at least as good.

## The rules, and what's proved

The lean is kept exactly, in numbers of the form a + b√3, so rounding never decides a collapse or a
hint. These are proved:

- **The coil is unbroken.** A pot's clay is its words end to end, and nothing else.
- **The lean comes from all the clay.** After every word, it's the sum of each letter's weight, from
  the table above, in the direction of its position. The twelve directions are equally long and 30°
  apart.
- **A pot is collapsed exactly when its lean is past the limit.** Nothing is built on a pot that has
  collapsed or reached the top, and a finished pot was within the limit after every word.
- **A word is accepted exactly when** it's in the list, it's not yet in this pot, and the pot is
  still growing. A refused word changes nothing.
- **A pot's words give back the same pot.** It's rebuilt from them, up to the first that the rules
  refuse. After a word is accepted, it's the old pot with just that word added.
- **A mend takes off just the last word,** records where, and leaves the pot growing. It does nothing
  to a pot that's standing, or to a commission that has had its mend.
- **Take back removes the last word and no other.** The pot is left growing, with the lean of all the
  clay that's left, and the word can be played again. Just the seams above its new height go, and no
  hint or mend is given back.
- **Take back does nothing to a finished pot,** a bare wheel or a collapsed commission. It works on
  every other pot.
- **The hint is an unused word from the list, and no unused word leaves a smaller lean.** A tie goes
  to the earliest in the list, and there's a hint as long as any word is unused. It's counted unless
  the pot has had one on the very same words, and a commission refuses a fourth.
- **Starting a new pot shelves the last one if it was finished,** and otherwise leaves the shelf alone.
  The new pot has no words, hints or mends, the default glaze, and just the commission, if any, that
  it was started for. Words, hints, mends and Take back never change a pot's commission.
- **An unfinished pot of 12 letters or more has to be scrapped before another can start.** A scrap
  goes ahead exactly when the pot that was asked about is still on the wheel, unfinished, with the
  same words, hints and mends. It leaves the shelf alone.
- **Only a smash takes a pot off the shelf, and it takes only that one.** No two pots share a number,
  and a smashed pot's number isn't given out again.
- **The tray only deals unused words from the list.**
- **If any unused word would leave the pot standing, the tray has one that does.**
- **A pot fills a commission exactly when** it's that commission's pot, of its form, finished with
  all its words, and has had at most three hints and one mend. A word that topples it isn't placed.
- **A pot that fills a commission becomes its best exactly when** it's the first to fill it, or has
  more stars than the best, or as many in fewer words. No other pot does, and no other best changes.
  Working out a pot's stars and its count of words is only tested.
- **Recording a pot never loses a best, makes one worse, or locks a commission that was open.**
- **Every shelved pot that did better than the book is found,** and once those are recorded, the
  book's bests are at least as good. That the page records them, and saves the book, is only tested.
- **The forecast of a missing word is the lean that it would leave,** after the word in hand if that's
  another word and leaves the pot growing, and otherwise now.
- **A word that would finish the pot too soon gets a warning,** which names exactly the words that
  the pot would miss, by eye too. With forecasts on, no other word gets that warning.

### Where the proofs stop

- They're about calls that return. That the lean doesn't overflow is tested, on a coil more lopsided
  than any pot's.
- They take one definition as given: a + b√3 is at least 0 when the term with the larger square isn't
  negative. That's tested against floats, and on close calls.
- They're about the rules, and not the page or the browser's storage. It's only tested that the page
  gives the rules the right pot and word, shows their answer, and saves that and nothing else. The same
  goes for withholding a fourth hint, recording a best as soon as its pot finishes, and starting only
  open commissions.
- The compiler checks that a smash or a scrap can only come from the code that asks its question,
  and that no button makes an empty shelf or book, which could replace the saved one. That each
  question waits for a yes, and acts on the pot that it asked about, is only tested.
- It also checks that only three functions save: one for the pots, one for the bests and one for the
  sound. That a save of the pots or the sound saves the bests too is only tested.
- A save may have been edited by hand, so the shelf's numbers are checked each time that one is read.
  If they don't rise, or pass the count of shelved pots, the page says that it can't read the save,
  and starts afresh, or keeps what it had if it was already open. The next save puts the old text
  aside, under "studio.unread".

### What's only tested

- The word list: that it's in alphabetical order, and that no word has left it.
- Each form's height and limit, each commission's form and words, and which commissions are open.
- That every commission can be filled without a hint or a mend. The daily ones repeat after 3,960
  days, and a search fills all of those and the book's eight, with the real rules as its judge. Each
  day's words are tested in the same way: three, different, toppling, and none from the day before.
- That the ending tells a new best from a tie, and the count of filled dates.
- Grading, and the figures that are shown, which use floats. Those, the hints and whole sessions are
  compared with plain trigonometry.
- That the tray has twelve words, of which three leave the pot within half its limit, if that many
  can, and that otherwise the three are made up by chance with words that stand.
- Working out which words an old save's hints were for, since it has only their heights.
- That Take back puts its word in hand, and only catches up in a tab that has missed a save. That it
  keeps its spot and the keyboard's focus, so that each press takes one word.
- Saving and loading, with an old save, damaged ones, two tabs, and a tab that has missed a save.
- That a best outlasts full storage, whichever kind of save comes next. After every event in every
  page test, the book is checked against each pot on the wheel and the shelf.
- The page, whose tests read back its figures and sample pixels of its canvases. They see that the
  lettering, the numbers on the dial and the wheel, and the saved picture differ where they should,
  but can't read them. That the letters of the word in hand never overlap or leave the picture is
  tested on their places, all the way up an example of each form.
- The layout: what's seen together, and that the completions cover nothing, in windows of many sizes.
  That's with one machine's fonts, and wider ones could wrap a line and move Take back.
- That the pictures come back. test/restored_pictures.mjs wipes every canvas in Chromium and says
  that it's restored, but doesn't reset a real GPU.
- The notes that a word plays, and that muting stops them. Those tests listen to a fake speaker, so
  no test hears the browser's own.

## Where the brief is silent

- The limit is judged after each whole word. A lean exactly on it stands.
- A word that would topple the pot can be played, and topples it even if it reaches the top.
- A tie for the hint goes to the word that's first in the alphabet. On a free pot, hints are
  counted but not limited.
- Take back is beside the word field. After a click of the mouse, Enter plays the word again, while
  from the keyboard the focus stays on the button, or on a bare wheel goes to the line above it. A
  seam at the very foot ends no word, so it stays.
- Take back keeps its spot from one press to the next, after a collapse too. So a free pot's collapse
  is laid out around it, with no frame, and the lines above it keep room for their longest wording.
- A collapsed pot can be mended. That takes its last word off, and leaves a seam of gold.
- Tabs share one pot. If a tab has missed another's save, Take back, a hint, a mend, a glaze or a
  new pot only brings it up to date, and says so. On a free pot a word is played all the same, since
  one that topples it can come off again.
- If a tab misses every save while another scraps its pot and makes one that's the same in every
  way, it can't tell the two apart, and a yes scraps the new one.
- The word in hand floats over the pot in a ring that's tipped toward the player, so that each of
  its letters can be read.
- The plain foot and lip are only drawn, and weigh nothing.
- A pot gets three stars if its average lean is within a third of the limit, and two if it's within
  three fifths. A figure is never rounded across one of those lines, or across the limit.
- The list has 3,504 words of 3 to 12 letters, and hardly any plurals. Saved pots are rebuilt from
  their words, so taking a word out of site/src/words.txt would cut short the pots that use it, and
  a test fails. To add a word, put it in `added_words` in words.tests too, and update the count here
  and in app.tests.

## Limits

- A browser that's killed can lose its latest saves, up to about a minute of them.
- Once a tab has failed to save and another tab has saved, the first saves no more pots until it's
  reloaded, and says that it couldn't save.
- A best that's waiting for room is only in its tab. If that closes first, the best is lost, unless
  the saved wheel or shelf has its pot.
- A save with bad shelf numbers, which only editing by hand makes, isn't repaired. None of it is
  read, and if its count is the largest Int, a finished pot can't be shelved.
- A tab that has missed a save can finish a free pot unawares, since its word goes on top of those
  that it hasn't shown. That can't be taken back.
- Putting back a release from before commissions turns the wheel's and the shelf's pots into free
  ones when it saves, for good. The bests are saved apart, under "book", so it can't touch them.
- Putting back a release from before Take back keeps the counts of hints and mends. But its saves
  bring back seams that had gone, and forget the words under each hint, so one at the same height is
  free again. A tab that's only left open on either older page does no such harm: it refuses any save
  that would lose something, and says that it couldn't save.
- If the bests can't be read, the page says so, and the next filling puts them aside, under
  "book.unread". Until then, the book shows the bests of the wheel and the shelf, but doesn't save
  them.
- On a touch screen of 390 by 664, a commission's words push Hint and the tray just out of view.
- A very large shelf is slow to open, since all its pots are drawn. Without a GPU, 100 vases take
  about 3 seconds.

## The code

It's all in site/src.

| | |
|-|-|
| The rules | surd, letters, lean, clay, words, forms, pot, hint, deal, grade |
| Commissions | commissions, daily, and outlook, which forecasts their words |
| What's saved | recipe, glazes, studio, book |
| The pictures | paint, shape, motion, surface, pot_picture, wheel_picture, dial_picture |
| The sound | sound chooses the notes, and speaker plays them |
| The page | game has its state, phrases its wording, and app puts the views together |

The page uses Stet's look, icons, dialogs, toasts, combobox and gestures. style.css pins the
combobox's list below the field, where the widget would flip it over the forecast. It leaves out
widgets/shortcuts, since letters go to the word field and no key is for the whole page, and
widgets/tooltips, since the buttons have words or familiar icons. The book is a group of
radio buttons, and not an extra/data_table, since it's one choice with the free forms. It isn't behind
widgets/tabs, so that a newcomer sees it.
