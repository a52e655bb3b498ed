# Beads Among Three Mirrors

A placement game inside a kaleidoscope, for the terminal.
