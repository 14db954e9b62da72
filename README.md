# twowire

A bit-banged driver for a two-wire debug port, with a simulated board to run it against.
