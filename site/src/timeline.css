.timeline {
  border-radius: var(--radius);
  background: var(--paper);
  box-shadow: 0 1px 2px #0e1b2c24;
}

header { display: flex; align-items: center; gap: .15rem; padding: .4rem .5rem .2rem .9rem; }
h2 { margin: 0; font-size: .95rem; white-space: nowrap; }

header p {
  flex: 1;
  margin: 0 .75rem;
  font-size: .78rem;
  line-height: 1.25;
  color: var(--muted-foreground);
}

.scrolls { margin: 0 .6rem; padding-bottom: .6rem; overflow-x: auto; }

.chart {
  --head: 4.7rem;
  --labels: 11.5rem;
  position: relative;
  min-width: 46rem;
  padding-top: var(--head);
}

.axis {
  position: absolute;
  top: 2.4rem;
  left: .3rem;
  width: 8.5rem;
  margin: 0;
  font-size: .74rem;
  line-height: 1.3;
  color: var(--muted-foreground);
}

.axis .thin { color: var(--thin); font-weight: 600; }
.axis .cut { color: var(--cut); font-weight: 600; }

/* The columns run down behind the rows. */
.days {
  position: absolute;
  inset: 0 0 0 var(--labels);
  display: grid;
  grid-auto-flow: column;
  grid-auto-columns: minmax(0, 1fr);
}

.weekend { background: color-mix(in srgb, var(--well) 45%, transparent); }
.today { box-shadow: inset 1.5px 0 var(--foreground); }
.shown { border-radius: 5px; background: color-mix(in srgb, var(--share) 16%, transparent); }

.day {
  display: grid;
  grid-template-rows: auto auto 1fr;
  justify-content: stretch;
  gap: 0;
  width: 100%;
  min-width: 0;
  height: calc(var(--head) - .3rem);
  padding: .1rem 0 0;
  border-radius: 5px;
  line-height: 1.2;
  text-align: center;
}

.day:hover:enabled { background: var(--well); }
.day small { font-size: .66rem; color: var(--muted-foreground); }
.day b { font-size: .76rem; font-weight: 550; }
.today b, .shown b { font-weight: 800; }

.risk {
  display: flex;
  flex-direction: column;
  justify-content: end;
  align-self: stretch;
  min-height: 0;
  padding: .15rem 2px 0;
  border-bottom: 1px solid var(--rule);
}

.risk i { transition: height .15s; }
.risk .thin { background: #f0ad2e; }
.risk .cut { background: #e0483c; }

.hatch {
  display: inline-block;
  width: 1.1rem;
  height: .8rem;
  background: var(--hatch);
  vertical-align: -.1rem;
}

@media (width < 40rem) {
  header { flex-wrap: wrap; }
  h2 { flex: 1; }
  header p { order: 1; flex-basis: 100%; min-height: 2.5em; margin: 0; }
  .chart { --labels: 8.5rem; }
}
