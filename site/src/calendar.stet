// The player's own date, as of when they last asked for the special. It doesn't follow the clock,
// or midnight would snatch the board away.
import time { Date }

pub var today = local_date()

pub fn look_again() { @today = local_date() }

fn local_date() -> Date { time.date(Clock.now() + 1m * Window.utc_offset_minutes()) }
