# Centering a Pot of Words

This is a word game on a potter's wheel, for one player in a browser. Each word continues a coil of
clay around twelve positions, and every letter has a weight: an M is a fat lump, and an I is barely
a pinch. You choose words that keep the pot centered until it's tall enough, and then it's fired
with your words all over it.

## Running it

    stet run --watch    # serves the game at http://127.0.0.1:8080
    stet test           # runs the tests, and with --scripts those in test/ too
    stet prove          # proves the claims
    stet release        # writes the site to site/dist

You need Stet and Node 22.15 or later, and Chromium for the tests. Stet's pages are experimental,
and the game has only been tried in Chromium.

## Making a pot

Type a word, or pick one from the tray below the field. The dial shows the wheel from above, with
where the word's letters would land, and its arrow is the pot's lean. Aim the heavy letters at the
green arc, opposite the arrow, and press Enter. If the arrow passes the red circle, the pot
collapses.

For a first pot, press **New pot**, choose **Bowl**, and press **Start**. Then type each of these
words, and press Enter after it.

| Type | The page forecasts | After Enter, the lean is | And the height is |
|-|-|-|-|
| HONEY | HONEY would leave a lean of 19.5. | 19.5 of 20 allowed | 5 of 48 letters |
| CREAM | CREAM would steady it to 3.1. | 3.1 of 20 allowed | 10 of 48 letters |
| EVERYTHING | EVERYTHING would leave a lean of 7.2. | 7.2 of 20 allowed | 20 of 48 letters |
| CONVERSATION | CONVERSATION would steady it to 2.6. | 2.6 of 20 allowed | 32 of 48 letters |
| OLIVE | OLIVE would leave a lean of 9.0. | 9.0 of 20 allowed | 37 of 48 letters |
| GRANDMOTHER | GRANDMOTHER would steady it to 4.5. | 4.5 of 20 allowed | 48 of 48 letters |

HONEY nearly topples the bowl, and CREAM lands on the other side and steadies it. At the end the
page says "A steady bowl", with two stars and "6 words, average lean 7.7, no hints". Choose a glaze,
and press **Shelve it and make another**.

## The rules

### Words and the lean

A word can be played if it's in the list, it's not yet in this pot, and the pot is still growing.
The list has 3,504 words of 3 to 12 letters, and hardly any plurals. A refused word changes nothing.

Each word begins where the last one ended, with one letter to a position. The lean is the sum of all
the letters' weights, each in the direction of its position. The pot's plain foot and lip are only
drawn, and weigh nothing.

| Weight | 1 | 2 | 3 | 4 | 5 | 6 | 7 | 8 | 9 |
|-|-|-|-|-|-|-|-|-|-|
| Letters | I | J L | F T Y | C E P V | A K S U X Z | D H N O R | B G Q | W | M |

The limit is judged after each whole word, and a lean that's exactly on it stands. A word that would
pass it can be played, and topples the pot even if it reaches the top.

| Form | Letters to finish | Limit |
|-|-:|-:|
| Bowl | 48 | 20 |
| Jar | 84 | 18 |
| Vase | 120 | 15 |
| Bottle | 168 | 11 |

A finished pot gets three stars if its average lean is within a third of the limit, two if it's
within three fifths, and otherwise one. A figure is never rounded across one of those lines, or
across the limit. A pot with more letters than it needs gives its height as just "121 letters". A
finished pot takes the glaze that you choose, and can be saved as a picture.

### Help with the next word

The page forecasts the lean that the word in hand would leave, unless you chose to work by eye.

The tray deals twelve unused words, and three of them leave the lean within half the limit. Where
fewer than three words do, it has all of those, and makes up the three with words that leave the pot
standing, as far as there are any. They're drawn by chance, so they aren't a free hint.

A hint gives the unused word that leaves the smallest lean, and a tie goes to the first in the
alphabet. Hints are counted, and only a commission limits them. Asking again on the very same words
is free, even if they were taken back and played again. Other words of the same height make a new
hint.

### Mending and taking back

**Mend it** takes the last word off a collapsed pot, and leaves a seam of gold. Mends are counted,
and only a commission limits them.

**Take back** takes the last word off an unfinished pot, and puts it in hand in place of what was
there. Each press takes one more, down to the bare wheel, and is saved at once. The pot is as it was
before that word, and a seam at the word's end goes with it. A seam at the very foot ends no word,
so it stays.

Take back isn't counted or limited, and the grade and the count of words come from the words that
stay. Hints and mends stay used, and the ending still counts them. It works on a collapsed free pot,
where a mend differs from it only by its seam and its count. A collapsed commission has to be mended
first.

The button is beside the word field, and keeps its spot from one press to the next, after a collapse
too. For that, a free pot's collapse has no frame, and the lines above the button keep room for
their longest wording. After a click of the mouse, Enter plays the word again. From the keyboard,
the focus stays on the button, or on a bare wheel goes to the line above it.

### Starting another pot

**New pot** offers the four forms as free pots, the commissions, and working by eye. The Commissions
button opens it too. A collapse also offers **Start again**, which begins the same form or
commission. A new pot has no words, hints or mends, and has the default glaze.

Starting a pot puts the last one on the shelf if it was finished. A shelved pot stays until you
smash it, which asks first. No two pots share a number, and a smashed pot's number isn't given out
again.

The page also asks before it scraps an unfinished pot of 12 letters or more, counting a word that
toppled it. The question opens on Keep it, and that or Escape leaves the pot and the word in hand as
they were.

### Commissions

A commission orders heavy words, which may come in any order, among any others. It allows three
hints and one mend. It's **filled** when a pot that was started for it finishes with all of its
words placed. A word that topples the pot isn't placed, and a free pot fills nothing. The ending,
the shelf and the saved picture name the commission, and say whether it was filled.

New pot has this book of commissions. The first two unfilled ones are open, as are all the filled
ones.

| Commission | Form | Words |
|-|-|-|
| Breakfast | Bowl | HONEY CREAM |
| Market | Bowl | LEMON MANGO GUMBO |
| Picnic | Jar | BREAD MEADOW SUMMER |
| Museum | Jar | MUMMY TOMB CROWN MAMMOTH |
| Florist | Vase | GARDEN BLOOM BRAMBLE |
| Stargazer | Vase | MOON COMET SHADOW COSMOS |
| Sailor | Bottle | WAVE WHALE RAINBOW |
| Sorcerer | Bottle | WIZARD MAGIC THUNDER STORM |

Today's commission is always open, and is named by its date. Its form and its three different words
follow from the local date alone. The forms take turns, and each has 30 words of its own. Each word
would topple the bare wheel, and none was ordered the day before. New pot offers only today's, and
changes at midnight even while it's open. A pot keeps its commission past midnight, and counts for
that commission's date. Start again is the one way to retry an older one.

Each missing word shows the lean that it would leave, and whether that would topple the pot. If
another word is in hand, and would leave the pot growing, the figure is for straight after it. By
eye, it's hidden. A click takes a missing word in hand.

A word that would finish the pot too soon can be played, and that pot is graded and shelved as
usual. But while the word is in hand, the page says which words it would leave out. By eye, even a
word that would topple the pot at the top gets that warning, since the lack of one would give it
away.

The book keeps each commission's **best**, which has the most stars, and then the fewest words. A
pot counts as soon as it finishes, whether or not it was made by eye, and its best outlasts smashing
it. A first filling is a new best, and a tie isn't. Each date has its own best, and the book shows
today's, and how many dates have been filled.

### Saving, and other tabs

The wheel, the shelf and the bests are kept in the browser. A best that there's no room for is kept
by the next save of any kind, even if its pot has been smashed. If the book lacks the best of a pot
on the wheel or the shelf, it gets it from that pot.

Tabs share one pot. If a tab has missed another's save, then Take back, a hint, a mend, a glaze or a
new pot only brings it up to date, and it says so. The same goes for a word on a commission, which
stays in hand. On a free pot the word is played all the same, since one that topples it can come off
again. If another tab changes the wheel while the scrap question is open, a yes scraps nothing, and
the page says that the pot has changed.

If the saved pots can't be read, the page says so, and starts afresh, or keeps what it had if it was
already open. The next save puts the old text aside, under "studio.unread". If the bests can't be
read, the page says so, and the next filling puts them aside, under "book.unread".

### On the screen

To turn the pot by hand, drag it, or tab to it and use the left and right arrows. The word in hand
floats over it in a ring that's tipped toward you, so that each letter can be read. If the browser
resets its graphics, every picture comes back by itself.

The smallest window that the page is laid out for is 320 by 568, or 568 by 320 sideways. In any
window that large, the whole dial, the lean, the forecast, the word field and Take back can be seen
together, with a commission's words and its warning. That may take one scroll, and the tray may be
below. In a short window, the dial is beside the field.

The completions of a half-typed word never hide what the page says about it. They're one row, below
the field, and if the window ends there, they're out of sight until the page is scrolled.

## Rules that must always hold

- Each press of Take back removes the last word and no other, and never plays one. The lean then
  comes from all the clay that's left.
- A finished pot never loses a word.
- A commission is only filled by a pot that was started for it, and finished with all its words,
  within three hints and one mend.
- Every commission that's offered, on any date, can be filled without a hint or a mend.
- A best is never lost or made worse. If a pot that filled a commission has been saved, the book's
  best is at least as good.

## What's proved

The lean is kept exactly, in numbers of the form a + b√3, so rounding never decides a collapse or a
hint. These parts of the rules are proved for every input.

- Just the allowed words are accepted, and a refused one changes nothing. A pot is its words end to
  end, and is rebuilt from them, up to the first that the rules refuse.
- The lean comes from all the clay, by the table of weights, in twelve directions that are equally
  long and 30° apart. A pot is collapsed exactly when that's past the limit, and nothing is built on
  one that has collapsed or reached the top.
- The tray only deals unused words from the list, and has one that stands whenever any would.
- While any word is unused, the hint is the earliest in the list of those that leave the smallest
  lean. It's counted just as the rules say, and a commission refuses a fourth hint or a second mend.
- A mend and Take back work on just the pots that the rules say, take off just the last word, and
  leave the pot growing with the right seams. Take back returns no hint or mend.
- A new pot is bare, and keeps the commission that it was started for. The last one is shelved
  exactly when it was finished. Only a smash takes a pot off the shelf, and only that one, and no
  number is used twice.
- An unfinished pot of 12 letters or more has to be scrapped before another can start. A scrap goes
  ahead exactly when the pot that was asked about is on the wheel, unchanged and unfinished.
- A pot fills a commission exactly when the rules say, and only if it has that commission's form.
- A missing word's forecast is right. A word that would finish the pot too soon gets a warning that
  names exactly the words it would miss, by eye too. With forecasts on, no other word gets one.
- Recording a pot makes it a best exactly when it's a first or better filling. That changes no other
  best, never loses one or makes it worse, and never locks an open commission. Every shelved pot
  that did better than the book is found.

The compiler also checks that a smash or a scrap only comes from the code that asks its question,
that no button makes an empty shelf or book, and that only three functions save: one each for the
pots, the bests and the sound.

## What's only tested

The proofs are about calls that return, and don't cover the page or the browser's storage. These
things are tested, and not proved.

- The proofs take as given that a + b√3 is at least 0 when the term with the larger square isn't
  negative. That's tested against floats and on close calls, and overflow on a very lopsided coil.
- Grades and figures use floats. They, the count of words, the hints and whole sessions are compared
  with plain trigonometry.
- The word list and its order, the forms, the commissions and which of them are open are only
  tested. So are the tray's twelve words, and its three that help.
- That every commission can be filled is tested by a search, with the real rules as its judge. It
  covers the book's eight, and all 3,960 days before the daily ones repeat.
- It's only tested that the page gives the rules the right pot and word, and shows and saves their
  answer. That includes withholding a fourth hint, starting only open commissions, waiting for a
  yes, and keeping Take back in its spot.
- Saving is tested with older saves, damaged ones, full storage and tabs that have missed a save. So
  is working out the words under an older save's hints, and that bests are recorded and saved in
  time. After every event in every page test, the book is checked against each pot.
- Tests sample the pictures' pixels, and see that lettering differs where it should, but can't read
  it. That the letters in hand never overlap or leave the picture is tested on their places.
  test/restored_pictures.mjs wipes every canvas and expects it back, but doesn't reset a real GPU.
- The layout is tested in windows of many sizes, with one machine's fonts.
- The notes that a word plays, and that muting stops them, are tested with a fake speaker.

## Limits

- A browser that's killed can lose its latest saves, up to about a minute of them.
- Once a tab has failed to save and another tab has saved, the first saves no more pots until it's
  reloaded, and says that it couldn't save.
- A best that's waiting for room is only in its tab. If that closes first, the best is lost, unless
  the saved wheel or shelf has its pot.
- While the bests can't be read, the book shows those of the wheel and the shelf, but doesn't save
  them until the next filling.
- A tab that has missed a save can finish a free pot unawares, since its word goes on top of those
  that it hasn't shown. That can't be taken back.
- If a tab misses every save while another scraps its pot and makes one that's the same in every
  way, it can't tell the two apart, and a yes scraps the new one.
- Each time that a save is read, its shelf's numbers have to rise, and not pass its count of shelved
  pots. Only editing by hand breaks that, and then none of the save is read or repaired. If its
  count is the largest Int, a finished pot can't be shelved.
- Putting back a release from before commissions turns the wheel's and the shelf's pots into free
  ones when it saves, for good. The bests are saved apart, under "book", so it can't touch them.
- Putting back a release from before Take back keeps the counts of hints and mends. But its saves
  bring back seams that had gone, and forget the words under each hint, so one at the same height is
  free again. A tab that's only left open on either older page does no such harm: it refuses any
  save that would lose something, and says that it couldn't save.
- On a touch screen of 390 by 664, a commission's words push Hint and the tray just out of view.
- Wider fonts than those that were tested could wrap a line, and move Take back.
- A very large shelf is slow to open, since all its pots are drawn. Without a GPU, 100 vases take
  about 3 seconds.

## The code

The code is in site/src, and site/style.css lays out the page for each size of window.

| Part | Files |
|-|-|
| The rules | surd, letters, lean, clay, words, forms, pot, hint, deal, grade |
| Commissions | commissions, daily, and outlook, which forecasts their words |
| What's saved | recipe, glazes, studio, book |
| The page's state | saves does all the saving, game has the moves, hand the word in hand, and scrap its question |
| The views | app puts them together, and phrases has their wording |
| What views share | canvas, device, portrait, stars, weight_key |
| The pictures | paint, shape, motion, surface, pot_picture, wheel_picture, dial_picture |
| The sound | sound chooses the notes, and speaker plays them |

Tests are beside the file that they're about, except for those of the bests, the completions and the
layout, which have files of their own. helpers.tests has the words and pots that tests share, and
player.tests opens a tab and plays in it.

Saved pots are rebuilt from their words and their commission's date. So taking a word out of
words.txt, or changing what daily.stet orders, would change old pots, and a test fails. To add a
word, put it in `added_words` in words.tests too, and update the count here and in app.tests.

The page uses Stet's look, icons, dialogs, toasts, combobox and gestures. style.css pins the
combobox's list below the field, where the widget would flip it over the forecast. The page leaves
out widgets/shortcuts, since letters go to the word field and no key is for the whole page, and
widgets/tooltips, since the buttons have words or familiar icons. The book is a group of radio
buttons, and not an extra/data_table, since it's one choice with the free forms. It isn't behind
widgets/tabs, so that a newcomer sees it.
