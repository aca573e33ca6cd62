.app { max-width: 1800px; margin: 0 auto; padding: 0 1rem 1rem; }

main { display: grid; grid-template-columns: minmax(0, 1fr) clamp(24rem, 35%, 38rem); align-items: start; gap: 1rem; }
.planning, .beside { display: flex; flex-direction: column; gap: .75rem; min-width: 0; }
.beside { position: sticky; top: .5rem; max-height: calc(100dvh - 4.6rem); }
