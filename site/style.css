@import "stet/look";

/* This is the blue of Estonia's flag. */
@palette { color: #0072ce; gray: cool }

main.flow { display: grid; grid-template-columns: minmax(0, 1fr); gap: 1.1rem; align-content: start; padding-top: 1.25rem }
main.flow > * { margin-block: 0 }
h1 { overflow-wrap: anywhere }

/* A method has one color everywhere. None of them is the signal's red, amber or green. */
.by-card { --method: light-dark(#0072ce, #58aefc) }
.by-phone { --method: light-dark(#9a3fc4, #d195f0) }
.by-app { --method: light-dark(#27384d, #cbd6e3) }
