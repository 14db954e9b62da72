// The hardware that the probe needs. Provide it with real pins, or with a simulated Board.

pub module

pub port Pins {
  set_clock(is_high: Bool)

  // Makes the data pin an output, at this level.
  drive_data(is_high: Bool)

  // Makes the data pin an input. A pull-up has to hold it high while the chip isn't driving it.
  release_data()

  read_data() -> Bool

  // Lets at least this much time pass.
  pause(nanoseconds: Size)
}
