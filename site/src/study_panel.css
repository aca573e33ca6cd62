#study {
  display: flex;
  flex-direction: column;
  min-height: 0;
  border-radius: var(--radius);
  background: var(--paper);
  box-shadow: 0 1px 2px #0e1b2c24;
  font-size: .86rem;
  outline: none;
}

.scrolls {
  display: flex;
  flex-direction: column;
  gap: .5rem;
  padding: .75rem .9rem;
  overflow-y: auto;
}

.scrolls :global(h3) {
  margin: .3rem 0 -.2rem;
  font-size: .72rem;
  font-weight: 650;
  letter-spacing: .04em;
  text-transform: uppercase;
  color: var(--muted-foreground);
}

header { display: grid; grid-template-columns: minmax(0, 1fr) auto; align-items: center; }
h2 { margin: 0; font-size: 1.1rem; overflow-wrap: anywhere; }
h2 span { font-weight: 500; color: var(--muted-foreground); }

header p {
  grid-column: 1 / -1;
  margin: 0;
  font-size: .8rem;
  color: var(--muted-foreground);
  overflow-wrap: anywhere;
}

header b { color: var(--stage); }
.actions { display: flex; flex-wrap: wrap; gap: .25rem; outline: none; }
.actions:empty { display: none; }
.tools { display: flex; }

[data-tone=cut] { --tone: var(--cut); --wash: var(--cut-wash); }
[data-tone=thin] { --tone: var(--thin); --wash: var(--thin-wash); }
[data-tone=clear] { --tone: var(--clear); --wash: var(--clear-wash); }

.verdict {
  margin: 0;
  padding: .5rem .7rem;
  border-radius: 8px;
  background: var(--wash);
  line-height: 1.4;
}

#shortfall { margin: 0; font-weight: 550; color: var(--share); }
.verdict strong { color: var(--tone); }

.links, .periods { margin: 0; padding: 0; list-style: none; }

.links li {
  display: flex;
  align-items: baseline;
  justify-content: space-between;
  gap: .75rem;
  margin: 0;
  padding: .1rem 0;
}

.links button {
  flex: 0 1 auto;
  height: auto;
  font-size: inherit;
  text-align: start;
  white-space: normal;
  overflow-wrap: anywhere;
}

.links small { flex: none; font-size: .8rem; color: var(--muted-foreground); }

.periods li { margin: 0 -.4rem; }

.period {
  display: grid;
  grid-template-columns: 6.5rem 1fr auto;
  align-items: baseline;
  gap: .5rem;
  width: 100%;
  padding: .25rem .4rem;
  border-radius: 6px;
  font-size: .82rem;
  text-align: start;
  white-space: normal;
}

.period:hover, .period[aria-pressed=true] { background: var(--desk); }
.company { color: var(--muted-foreground); }
.result { display: grid; text-align: end; font-weight: 600; }
.result span { color: var(--tone); }

.nothing { margin: 0; padding: 2.5rem 1.5rem; text-align: center; color: var(--muted-foreground); }

.caveat {
  margin: 0;
  padding: .4rem .9rem;
  border-top: 1px solid var(--rule);
  font-size: .74rem;
  color: var(--muted-foreground);
}
