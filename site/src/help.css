.help { width: min(38rem, 100vw - 1.5rem); max-width: none; font-size: .9rem; }
h3 { margin: .9rem 0 .25rem; font-size: .95rem; }
p, ul, ol { margin: .4rem 0; }
li { margin: .2rem 0; }
footer { display: flex; justify-content: end; }
h2 { outline: none; }
