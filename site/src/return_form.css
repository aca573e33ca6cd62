.return { width: min(30rem, 100vw - 1.5rem); max-width: none; }

form { display: grid; grid-template-columns: minmax(0, 1fr); gap: .75rem; max-width: none; }
h2, p, ul, li, footer { margin: 0; overflow-wrap: anywhere; }
p, li { font-size: .86rem; }
.job-name { margin-top: -.5rem; color: var(--muted-foreground); }

#cost { padding: .5rem .7rem; border-radius: 8px; background: var(--well); }
#cost.costly { background: var(--cut-wash); }
#cost.costly p { font-weight: 600; color: var(--cut); }
ul { padding: 0; list-style: none; }

footer { display: flex; flex-wrap: wrap; align-items: center; justify-content: end; gap: .5rem; }
.mistake { flex-basis: 100%; font-weight: 600; color: var(--cut); }
