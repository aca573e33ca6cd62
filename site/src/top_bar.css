.top-bar {
  display: flex;
  flex-wrap: wrap;
  align-items: center;
  gap: .5rem .75rem;
  padding: .7rem 0;
}

hgroup { flex: 1; min-width: 15rem; margin: 0; }
h1 { margin: 0; font-size: 1.15rem; line-height: 1.25; }
hgroup p { margin: 0; font-size: .8rem; line-height: 1.3; }

.logo {
  display: grid;
  place-items: center;
  width: 2.3rem;
  height: 2.3rem;
  border-radius: var(--radius);
  background: var(--wall);
  color: #ffbe45;
  font-size: 1.25rem;
}

.calendar {
  display: flex;
  align-items: center;
  gap: .75rem;
  padding: .25rem .25rem .25rem .8rem;
  border-radius: var(--radius);
  background: var(--paper);
  box-shadow: 0 1px 2px #0e1b2c24;
}

.calendar p { margin: 0; font-size: .86rem; white-space: nowrap; }
.tools { display: flex; align-items: center; gap: .15rem; }

.notice {
  display: flex;
  align-items: center;
  gap: .6rem;
  margin: 0;
  padding: .35rem .35rem .35rem .75rem;
  border: 1px solid var(--cut);
  border-radius: var(--radius);
  background: var(--cut-wash);
  font-size: .86rem;
}

.notice span { flex: 1; }
.notice b, .notice > :global(svg) { flex: none; color: var(--cut); }
.notice.good { border-color: var(--clear); background: var(--clear-wash); }
.notice.good b, .notice.good > :global(svg) { color: var(--clear); }
.notice button { flex: none; background: var(--paper); }

@media (width < 40rem) {
  .top-bar { gap: .5rem; }
  hgroup { flex-basis: calc(100% - 3rem); }
  .calendar { flex: 1 1 100%; justify-content: space-between; }
  .tools { flex: 1; }
  .notice { flex-wrap: wrap; }
  .notice span { flex-basis: 14rem; }
}
