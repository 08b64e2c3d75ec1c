@import "stet/look";

/* This is the blue of Estonia's flag. */
@palette { color: #0072ce; gray: cool }

main.flow { --gap: 1.25rem }
h1 { overflow-wrap: anywhere }
