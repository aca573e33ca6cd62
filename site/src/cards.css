.stages {
  display: grid;
  grid-template-columns: repeat(5, minmax(10rem, 1fr));
  gap: .5rem;
  overflow-x: auto;
}

.stage {
  position: relative;
  display: flex;
  flex-direction: column;
  min-height: 12rem;
  padding: .5rem .4rem .4rem;
  border-radius: var(--radius);
  background: var(--well);
}

h2 { display: flex; align-items: center; gap: .4rem; margin: 0 .25rem .45rem; font-size: .85rem; }

h2::before {
  content: "";
  width: .6rem;
  height: .6rem;
  border-radius: 3px;
  background: var(--stage);
}

.tally { margin-left: auto; font-weight: 500; color: var(--muted-foreground); }

.hint {
  position: absolute;
  inset: 3rem .75rem auto;
  margin: 0;
  font-size: .78rem;
  text-align: center;
  color: var(--muted-foreground);
  pointer-events: none;
}

/* A long column scrolls, so that it doesn't push the timeline out of sight. */
.pile {
  flex: 1;
  gap: .4rem;
  max-height: max(24rem, 46dvh);
  margin: -3px;
  padding: 3px;
  overflow-y: auto;
  scrollbar-width: thin;
}

.pile :global(.sortable-row) { position: relative; padding: 0; border: 0; background: none; }

.pile :global(.sortable-handle) {
  position: absolute;
  z-index: 1;
  top: .35rem;
  left: .1rem;
  box-sizing: content-box;
  width: 10px;
  min-width: 0;
  height: 15px;
  min-height: 0;
  margin: 0;
  padding: 5px 7px;
  background-size: 5px 5px;
  opacity: .6;
}

.job {
  position: relative;
  flex: 1;
  min-width: 0;
  padding: .5rem .55rem;
  border-radius: 8px;
  background: var(--paper);
  box-shadow: 0 1px 2px #0e1b2c24;
  cursor: pointer;
}

.job.in-conflict { box-shadow: 0 0 0 2px var(--cut); }
.job.selected { box-shadow: 0 0 0 2px var(--foreground); }
.job p { margin: 0; font-size: .75rem; line-height: 1.4; color: var(--muted-foreground); }
.job .code { margin: .05rem 0 .3rem .95rem; font-weight: 650; }

/* The keys are holding this card. Its label lies over it, so that it still fits its gap. */
:global(.choosing .lifted) .job { outline: 3px dashed var(--foreground); outline-offset: 2px; }
:global(.choosing .lifted) .job .held { display: block; }

.job .held {
  display: none;
  position: absolute;
  inset: auto 0 0;
  padding: .15rem .55rem;
  border-radius: 0 0 8px 8px;
  background: var(--foreground);
  color: var(--paper);
  font-weight: 600;
  pointer-events: none;
}

.title {
  display: block;
  padding: 0;
  font-size: .86rem;
  font-weight: 650;
  line-height: 1.25;
  text-align: start;
  white-space: normal;
  overflow-wrap: anywhere;
}

.when b { color: var(--foreground); }

.step {
  position: absolute;
  top: .35rem;
  right: .35rem;
  min-height: 0;
  height: 1.5rem;
  padding: 0 .45rem;
  border-radius: 6px;
  font-size: .74rem;
}

.step.ready { border-color: transparent; background: var(--stage); color: var(--paper); }

.marks { display: grid; gap: .15rem; margin: .3rem 0 0; padding: 0; list-style: none; }
.marks:empty { display: none; }

.marks li {
  display: flex;
  gap: .3rem;
  margin: 0;
  font-size: .74rem;
  font-weight: 550;
  line-height: 1.3;
}

.marks :global(svg) { flex: none; margin-top: .1rem; }

[data-tone=cut], [data-tone=late] {
  padding: .2rem .3rem;
  border-radius: 5px;
  background: var(--cut-wash);
  color: var(--cut);
}

[data-tone=clash] { color: var(--cut); }
[data-tone=thin] { color: var(--thin); }
[data-tone=clear] { color: var(--clear); }
[data-tone=share] { color: var(--share); }
[data-tone=due] { color: var(--stage); }
[data-tone=history] { color: var(--muted-foreground); }
