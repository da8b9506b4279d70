@import "stet/look";

@palette { color: #1d5fd0; gray: cool }

:root {
  --font-size: 14px;
  --radius: 8px;

  /* These are the colours of the drawings. */
  --sky-top: light-dark(#d9eafa, #101c2e);
  --sky-bottom: light-dark(#fbf3e4, #26252b);
  --ground: light-dark(#d9b48f, #4a3626);
  --steel: light-dark(#66768a, #8797ab);
}

.sky {
  display: block;
  width: 100%;
  background: linear-gradient(var(--sky-top), var(--sky-bottom));
}
