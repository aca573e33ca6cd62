.app { max-width: 1800px; margin: 0 auto; padding: 0 1rem 1rem; }

.top-bar { display: flex; flex-wrap: wrap; align-items: center; gap: .5rem .75rem; padding: .7rem 0; }
.top-bar hgroup { flex: 1; min-width: 13rem; margin: 0; }
.top-bar h1 { margin: 0; font-size: 1.15rem; line-height: 1.25; }
.top-bar p { margin: 0; font-size: .8rem; line-height: 1.3; }
.logo { display: grid; place-items: center; width: 2.3rem; height: 2.3rem; border-radius: var(--radius); background: var(--wall); color: #ffbe45; font-size: 1.25rem; }

main { display: grid; grid-template-columns: minmax(0, 1fr) clamp(24rem, 35%, 38rem); align-items: start; gap: 1rem; }
.planning, .beside { display: flex; flex-direction: column; gap: .75rem; min-width: 0; }
.beside { position: sticky; top: .5rem; max-height: calc(100dvh - 4.6rem); }
