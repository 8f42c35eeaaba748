.about { overflow-wrap: anywhere }
h3 { margin-bottom: -.75rem; break-after: avoid }
li { break-inside: avoid }
