.rows { position: relative; margin: 0; padding: 0; list-style: none; }

li {
  display: grid;
  grid-template-columns: var(--labels) minmax(0, 1fr);
  align-items: center;
  height: 1.75rem;
  margin: 0;
  border-radius: 5px;
}

li.selected { background: color-mix(in srgb, var(--foreground) 7%, transparent); }

.label {
  padding: 0 .5rem 0 .3rem;
  overflow: hidden;
  font-size: .78rem;
  white-space: nowrap;
  text-overflow: ellipsis;
  cursor: pointer;
}

.label b { font-weight: 600; color: var(--muted-foreground); }
.selected .label { font-weight: 650; }
.in-conflict .label, .in-conflict .label b { color: var(--cut); }

.track {
  display: grid;
  grid-template-columns: repeat(28, minmax(0, 1fr));
  align-items: center;
  height: 100%;
}

.track > * { grid-row: 1; }

.bar {
  display: block;
  width: auto;
  min-width: 0;
  height: 1.25rem;
  min-height: 0;
  margin: 0 1px;
  padding: 0 .2rem;
  overflow: hidden;
  border: 1.5px solid var(--stage);
  border-radius: 5px;
  background: var(--stage);
  color: var(--paper);
  font-size: .7rem;
  font-weight: 700;
  line-height: 1;
  text-align: start;
  white-space: nowrap;
  user-select: none;
}

.movable { cursor: grab; }

:is([data-stage=requested], [data-stage=studied]) .bar {
  background: color-mix(in srgb, var(--stage) 14%, var(--paper));
  color: var(--foreground);
}

[data-stage=requested] .bar { border-style: dashed; }

[data-stage=restored] .bar {
  border-color: transparent;
  background: var(--well);
  color: var(--muted-foreground);
}

.overrun {
  border: 0;
  border-radius: 5px 0 0 5px;
  background: linear-gradient(to right, var(--stage) 30%, color-mix(in srgb, var(--stage) 20%, transparent));
}

.blocked { z-index: 1; height: 100%; background: var(--hatch); pointer-events: none; }

.quiet {
  position: relative;
  margin: 0;
  padding: 1.5rem;
  font-size: .86rem;
  text-align: center;
  color: var(--muted-foreground);
}
