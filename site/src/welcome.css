.welcome {
  display: grid;
  grid-template-columns: repeat(auto-fit, minmax(min(20rem, 100%), 1fr));
  align-content: center;
  align-items: center;
  gap: 3rem;
  max-width: 62rem;
  min-height: 100dvh;
  margin-inline: auto;
  padding: 1.5rem;
}
.welcome h1 { font-size: 2.4rem; line-height: 1.1 }
.welcome p { font-size: 1.1rem }

.refusal { align-items: center; max-width: 34rem; margin: 22vh auto 0; padding: 1rem; text-align: center }
.refusal > :global(svg) { width: 3.5rem; height: 3.5rem; color: var(--primary-text) }
.emblem { width: fit-content; max-width: 100% }
