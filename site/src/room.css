/* style.css has the rules for a narrow screen. */
.room {
  grid-area: room;
  position: relative;
  height: clamp(28rem, 100dvh - 6.75rem, 50rem);
  overflow: hidden;
  border-radius: 18px;
  background:
    radial-gradient(55% 60% at 46% 46%, #f0b27a38, transparent),
    linear-gradient(#2f231c, #3a2a20 76%, #1f1612 76.2%, #140e0b);
}

.ledge { position: absolute; width: 21%; filter: brightness(0.85) }

.ledge::after {
  content: "";
  display: block;
  height: 0.55rem;
  border-radius: 2px;
  background: linear-gradient(#80593a, #553a26);
  box-shadow: 0 0.6rem 0.7rem -0.1rem #0008;
}

.picture { position: relative; display: block; width: 72%; height: auto; margin: 0 auto -7% }

.vase, .bowl { left: 0 }
.bottle, .jar { right: 0 }
.vase, .bottle { bottom: 68% }
.bowl, .jar { bottom: 42% }
