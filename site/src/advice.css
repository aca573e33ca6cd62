p { margin: 0; line-height: 1.4; }

.offers { display: grid; grid-template-columns: repeat(auto-fit, minmax(8.5rem, 1fr)); gap: .4rem; }

.offer {
  display: grid;
  justify-content: start;
  gap: 0;
  padding: .35rem .6rem;
  border: 1px solid var(--clear);
  border-radius: 8px;
  font-size: .84rem;
  line-height: 1.35;
  text-align: start;
  white-space: normal;
}

.offer:hover { background: var(--clear-wash); }
.offer b { color: var(--clear); }
.offer small { font-size: .74rem; color: var(--muted-foreground); }

.share {
  display: grid;
  grid-template-columns: auto 1fr auto;
  align-items: center;
  gap: .5rem;
  font-size: .82rem;
}

.share :global(svg) { color: var(--share); }
.share b { color: var(--cut); font-weight: 600; }
