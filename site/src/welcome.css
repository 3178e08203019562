.welcome {
  display: grid;
  grid-template-columns: repeat(auto-fit, minmax(min(100%, 22rem), 1fr));
  gap: 1.5rem 4rem;
  align-content: center;
  align-items: center;
  max-width: 62rem;
  min-height: 100dvh;
  margin-inline: auto;
  padding: 1.5rem;
}
.pitch { display: grid; gap: .75rem; text-align: center }
.pitch :global(svg) { max-width: min(28rem, 55vw) }
h1, .pitch p { margin: 0 }
h1 { font-size: clamp(2rem, 4vw, 2.75rem) }
