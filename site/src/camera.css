figure { position: relative; flex: none; margin: 0; border-top: 1px solid var(--border) }
svg { display: block; width: 100%; --markers: hidden }

figcaption {
  position: absolute;
  inset: 0.5rem auto auto 0.5rem;
  margin: 0;
  padding: 0.1rem 0.5rem;
  border-radius: 1rem;
  background: rgb(51 38 63 / 75%);
  color: white;
  font-size: 0.6875rem;
}

/* In a short window the list needs the room, and on a tablet the view would be huge. */
@media (min-width: 56rem) and (max-height: 40rem), (40rem < width <= 56rem) {
  figure { display: none }
}
