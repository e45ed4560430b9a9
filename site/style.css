@import "stet/look";

@palette { color: #e08a54; gray: warm }

:root {
  --serif: "Iowan Old Style", "Palatino Linotype", Palatino, Georgia, serif;
  --font-heading: var(--serif);
  --radius: 10px;
  --cream: #f6e7d0;
  --clay: #d98452;
  --line: #45342a;
  --raised: #2a1f19;
  --completions-height: 2.5rem;
  --bench-gap: 0.6rem;
}

/* Stet's look makes options taller for a finger. */
@media (pointer: coarse) {
  :root { --completions-height: 3.25rem }
}

body { background: #1a1310 }

.page { max-width: 84rem; margin: 0 auto; padding: 1rem 1.5rem 3rem; color: var(--cream); background: none }
.page > header { display: flex; gap: 0.5rem; align-items: center; margin-bottom: 1rem }
.page > header hgroup { flex: 1 }
.page > header [aria-pressed]:not(:hover) { background: none; color: inherit }
.page > header .commissions { color: #f2c14e }
.page > .alert { margin-bottom: 1rem }

/* New pot is so tall that a toast at the bottom would cover Start. */
.toasts.at-top { --toasts-inset: 1rem 1rem auto auto }

h1 { font-size: 1.75rem; font-weight: 500 }
h2 { font: 500 1.4rem var(--serif) }

/* The dial gets the room that the rest leaves, and these are what each part needs, with its gaps.
   They size only the dial, so if a part grows, measure it again. The sums add a little to spare. */
:root {
  --header-needs: 5.5rem;
  --readings-need: 6.5rem; /* when they're under the dial */
  --order-needs: 6.5rem;
  --field-needs: 5.5rem; /* with one line of verdict */
  --tray-needs: 12rem; /* three rows, and the buttons above them */
  --key-needs: 4.25rem;
  --bench-needs: calc(var(--field-needs) + var(--completions-height) + var(--tray-needs) + var(--key-needs));
}

main {
  --rest-needs: calc(var(--header-needs) + var(--bench-needs) + 1.75rem);
  --dial: clamp(15rem, 100dvh - var(--rest-needs), 22rem);
  display: grid;
  grid-template:
    "room dial readings" auto
    "room bench bench" 1fr
    / minmax(0, 1fr) var(--dial) calc(33rem - var(--dial));
  gap: 0.5rem 1.5rem;
}

/* The order takes what room it can from the dial. */
main.commissioned {
  --rest-needs: calc(var(--header-needs) + var(--order-needs) + var(--bench-needs) + 1.25rem);
  --dial: clamp(14rem, 100dvh - var(--rest-needs), 22rem);
  grid-template-areas: "room dial readings" "room order order" "room bench bench";
  grid-template-rows: auto auto 1fr;
  row-gap: 0.25rem;
}

/* The completions stay in the room that's kept for them, even when that's out of sight. The widget's
   inline styles would keep them in the window, over the forecast. */
@supports (anchor-name: --word-form) {
  .completions {
    position: absolute !important;
    inset: calc(anchor(--word-form bottom) + 4px) auto auto anchor(--word-form left) !important;
    max-width: anchor-size(--word-form width) !important;
  }
}

@supports not (anchor-name: --word-form) {
  .completions:not([data-side="bottom"]) { visibility: hidden }
}

.completions [role="listbox"] {
  grid-auto-flow: column;
  grid-auto-columns: max-content;
  max-height: var(--completions-height);
  overflow: auto hidden;
  scrollbar-width: thin;
}

.completions [role="option"] { font: 600 0.95rem var(--serif); letter-spacing: 0.05em }

/* Take back has to keep its spot from one press to the next, or the second press would miss it.
   It takes all five of these to keep it still, so if you change one, run take_back.tests. The
   smaller screens, further down, set these heights again as they need to. */
:root {
  --advice-height: 6em;
  --outlook-height: 2.4em;
  --verdict-height: 1.3rem;
  --shelf-height: auto;
}

/* 1. The advice has room for its longest wording. A free pot's collapse gives no advice, so there
      readings.stet leaves the paragraph empty. */
.readings .advice { min-height: var(--advice-height) }

/* 2. So does the line under a commission's words, for its longest warning. */
#outlook { min-height: var(--outlook-height) }

/* 3. So does the verdict. */
#verdict { min-height: var(--verdict-height) }

/* 4. A free pot's collapse is laid out as the bench is. Its heading takes the verdict's place, and
      the card has no frame to push the button in. */
.ending.with-take-back {
  grid-template: var(--verdict-height) auto / auto 1fr;
  align-content: start;
  gap: var(--bench-gap);
  padding: 0;
  border: 0;
  background: none;
}

.with-take-back > :is(h2, .muted, .row) { grid-column: 1 / -1 }
.with-take-back h2 { align-self: end; margin: 0; font-size: 1.4rem; line-height: 1.05 }
.with-take-back #outcome { align-self: center }

/* 5. On a narrow screen, the shelf keeps the page's end well below Take back. Otherwise a tray that
      lost a row would shorten the page, and so scroll it. */
.page > .shelf { min-height: var(--shelf-height) }

/* On a narrow screen, the pot and the dial share the top, so both show while a word is chosen. */
@media (max-width: 60rem), (max-height: 28rem) {
  :root {
    --advice-height: 2.9em;

    /* With the shelf, there has to be a window's height below the top of Take back. Its row (3rem),
       the tray (12rem), the key (4rem) and the margins always make up at least 20rem of that. */
    --shelf-height: calc(100dvh - 20rem);
  }

  .page { max-width: 44rem; padding: 0.6rem 0.75rem 2rem }
  .page > header { gap: 0.1rem; margin-bottom: 0.6rem }
  h1 { font-size: clamp(1rem, 4.4vw, 1.6rem) }
  hgroup p { font-size: 0.75rem }

  main {
    grid-template:
      "room dial" auto
      "readings readings" auto
      "bench bench" auto
      / minmax(0, 5fr) minmax(0, 7fr);
    gap: 0.6rem 0.4rem;
  }

  main.commissioned {
    grid-template-areas: "room dial" "readings readings" "order order" "bench bench";
    grid-template-rows: none;
    row-gap: 0.25rem;
  }

  /* The dial leaves room for all that's between it and the bottom of the field. The 1.5rem is for a
     second line of verdict, and a little to spare. */
  main > #dial {
    --below-dial: calc(var(--readings-need) + var(--order-needs) + var(--field-needs) + 1.5rem);
    max-width: max(10rem, 100dvh - var(--below-dial));
    justify-self: center;
  }

  main > .room { height: auto; border-radius: var(--radius) }
  .room .ledge { display: none }

  main > .readings { gap: 0.35rem }
  .readings dl { grid-template-columns: auto auto; justify-content: space-between }
  .readings b { font-size: 1.4rem }
  .readings p { margin: 0 }

  /* A finished pot gets the whole width. */
  main.finished { grid-template: "room" 24rem "bench" auto / minmax(0, 1fr) }
  main.finished.commissioned { grid-template-areas: "room" "order" "bench" }
  main.finished > :is(#dial, .readings) { display: none }
}

/* On a phone, the goal and Commissions share a line, under the title and the other buttons. */
@media (max-width: 36rem) {
  :root { --verdict-height: 2.4rem }
  .page > header { flex-wrap: wrap }
  .page > header hgroup { display: contents }
  h1 { flex: 1; margin: 0 }
  .page > header hgroup p { order: 1; flex: 1 0 calc(100% - 9rem); margin: 0; line-height: 1.25 }
  .page > header .commissions { order: 2; height: 1.9rem; min-height: 0; padding-block: 0; font-size: 0.8rem }
  .motto { display: none }
}

/* On the smallest phones, the longest warning takes three lines. */
@media (max-width: 22rem) {
  :root { --outlook-height: 3.6em }
}

/* In a short window, the dial goes beside the field, and the pot under the dial. */
@media (35.5rem <= width <= 60rem) and (height <= 36rem), (width >= 35.5rem) and (height <= 28rem) {
  .page { max-width: 60rem }

  main:not(.finished) {
    --bench-width: 22.5rem;

    /* Beside the dial are the bench, a gap, the page's padding and a scroll bar. That leaves the
       dial 10rem in the narrowest window that gets this layout. */
    --beside-dial: calc(var(--bench-width) + 0.5rem + 1.5rem + 1rem);
    --dial: min(100vw - var(--beside-dial), 100dvh - 1rem);
    --verdict-height: 2.4rem;
    grid-template:
      "dial readings" auto
      "dial order" auto
      "dial bench" 1fr
      / var(--dial) minmax(0, 1fr);
    gap: 0.25rem 0.5rem;
  }

  main:not(.finished) > #dial { max-width: calc(100dvh - 1rem) }

  main:not(.finished) > .room {
    grid-area: dial;
    align-self: start;
    width: 100%;
    max-height: calc(100dvh - 1rem);
    aspect-ratio: 5 / 7;
    margin-top: calc(var(--dial) + 0.5rem);
  }

  /* With more width, the pot is beside the dial, and both stay in view down by the tray. */
  @media (width >= 46rem) {
    main:not(.finished) {
      grid-template-areas: "room dial readings" "room dial order" "room dial bench";
      grid-template-columns: minmax(0, 5fr) minmax(0, 7fr) minmax(var(--bench-width), 10fr);
    }

    main:not(.finished) > .room { grid-area: room; margin-top: 0 }
    main:not(.finished) > :is(.room, #dial) { position: sticky; top: 0.5rem }
  }
}
