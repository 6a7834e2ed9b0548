// The day, for a screen that may be left open past midnight.
import locale
import time

pub helper current_day() {
  var now = Clock.now()
  pub live in_utc = time.date(@now)
  pub live local = locale.local_date(@now) else @in_utc

  task follow_clock {
    loop {
      await sleep(30s)
      @now = Clock.now()
    }
  }

  // No timer runs while a device is asleep.
  task follow_waking {
    loop {
      await Window.wait_for(["visibilitychange", "focus"])
      @now = Clock.now()
    }
  }
}
