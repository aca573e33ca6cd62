.request { width: min(58rem, 100vw - 1.5rem); max-width: none; }

form {
  display: grid;
  grid-template-columns: minmax(0, 2fr) minmax(0, 3fr);
  align-items: start;
  gap: 1rem 1.25rem;
  max-width: none;
}

h2, footer { grid-column: 1 / -1; margin: 0; }
footer { display: flex; flex-wrap: wrap; align-items: center; justify-content: end; gap: .5rem; }
.mistake { flex: 1 1 14rem; margin: 0; font-weight: 600; color: var(--cut); overflow-wrap: anywhere; }

.fields { display: grid; gap: .8rem; }
.lines { display: grid; gap: .35rem; }
.dates { display: grid; grid-template-columns: repeat(2, minmax(0, 1fr)); gap: .6rem; }
.dates input { width: 100%; min-width: 0; }

.preview {
  padding: .65rem .85rem;
  border-radius: var(--radius);
  background: var(--wall);
  color: #f2f6fb;
}

.preview p { margin: 0; font-size: .84rem; line-height: 1.35; }
.caption { color: #b4c2d6; }
.caption b { color: #f2f6fb; }
#first-look { min-height: 2.7em; align-content: center; text-align: center; }
#first-look.cut { color: #ff8a80; }

@media (width < 46rem) {
  form { grid-template-columns: minmax(0, 1fr); }
}
