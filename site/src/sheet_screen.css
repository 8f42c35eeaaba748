.about, .about small { overflow-wrap: anywhere; white-space: normal }
h3 { margin-bottom: -.75rem; break-after: avoid }
li { break-inside: avoid }
@media print { .button, form { display: none } }
@media screen { .printed { display: none } }
.part { margin: 0 }
.part + .part { border-top: 1px solid var(--border) }
@media screen { .part + .part { content-visibility: auto; contain-intrinsic-size: auto 500rem } }
