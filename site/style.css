@import "stet/look";

@palette { color: #0f766e; gray: cool }

:root {
  --radius: 10px;
  --wall: #0e1b2c;
  --paper: light-dark(#ffffff, #1c2532);
  --desk: light-dark(#eef1f5, #0a0f16);
  --well: light-dark(#e3e8ee, #111821);
  --rule: light-dark(#dde3ea, #303c4d);

  /* Red and amber are kept for customers who are cut off or on one path. */
  --cut: light-dark(#c22b21, #ff8a80);
  --cut-wash: light-dark(#fdebe9, #3a1a1a);
  --hatch: repeating-linear-gradient(135deg, #e0483c8c 0 2px, #e0483c1f 2px 5.5px);
  --thin: light-dark(#8a5a00, #ffc55c);
  --thin-wash: light-dark(#fff3d6, #352a12);
  --share: light-dark(#2f5fc0, #9bbcff);
  --clear: light-dark(#0f6b5c, #6fd6c3);
  --clear-wash: light-dark(#e0f4ef, #12302b);
}

html, body { background: var(--desk); }

[data-stage=requested] { --stage: light-dark(#66758a, #94a3b8); }
[data-stage=studied] { --stage: light-dark(#2f66d0, #86aefc); }
[data-stage=approved] { --stage: light-dark(#0f7d6e, #55c7b4); }
[data-stage=underway] { --stage: light-dark(#7a45c9, #bb9af7); }
[data-stage=restored] { --stage: light-dark(#8d99a8, #66758a); }

/* On the right, toasts would cover the study that they're about. */
.toasts { --toasts-inset: auto auto 1rem 1rem; }
