// The date and time on this device, which is taken to be at the center.
import locale
import time
import ../../share/spans

var moment = Clock.now()

task tick {
  loop {
    await sleep(30s)
    @moment = Clock.now()
  }
}

live wall_clock = @moment + (locale.utc_offset(@moment) else 0s)

pub live today = time.date(@wall_clock)
pub live minute = spans.minute_of(time.time_of_day(@wall_clock))
