/* A cell pulls a badge sideways if it's the first element, which put it over a name in bare text. */
.person { display: inline-flex; align-items: center; gap: .4rem }
