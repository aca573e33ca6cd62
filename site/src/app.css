.app { max-width: 1800px; margin: 0 auto; padding: 0 1rem 1rem; outline: none; }

main {
  display: grid;
  grid-template-columns: minmax(0, 1fr) clamp(24rem, min(35%, 100% - 53rem), 38rem);
  align-items: start;
  gap: .75rem 1rem;
}

.planning, .beside { display: flex; flex-direction: column; gap: .75rem; min-width: 0; }
.beside { position: sticky; top: .5rem; max-height: max(100dvh - 4.6rem, 38rem); }

/* With no room beside the cards, the diagram and the study go between them and the timeline. */
@media (width < 80rem) {
  main { grid-template-columns: minmax(0, 1fr); }
  .planning { display: contents; }
  .planning > :global(.timeline) { order: 1; }

  .beside {
    position: static;
    display: grid;
    grid-template-columns: repeat(auto-fit, minmax(min(22rem, 100%), 1fr));
    align-items: start;
    max-height: none;
  }
}

@media (width < 40rem) {
  .app { padding-inline: .6rem; }
}
