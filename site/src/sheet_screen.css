.about, .about small { overflow-wrap: anywhere; white-space: normal }
h3 { margin-bottom: -.75rem; break-after: avoid }
li { break-inside: avoid }
@media print { .button, form { display: none } }
