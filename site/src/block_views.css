.blocked div, h2 { overflow-wrap: anywhere }
