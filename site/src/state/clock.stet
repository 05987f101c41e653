// Today's date and week, kept right past midnight and after the device has slept.
import browser
import time { Date }
import ../rules/weeks { week_of }
import ./calendar { Calendar }

pub var today = Calendar.today()
pub live now = week_of(@today)

// A shed's tablet stays on overnight. In every time zone, midnight falls on a quarter of an hour.
task follow_calendar {
  loop {
    await sleep(15m - Duration.from_ms(Clock.now().ms() % 15m.ms()))
    @today = Calendar.today()
  }
}

task notice_waking {
  // A laptop can wake without having hidden the page, and no test can send the focus alone.
  claim before Window.wait_for(events) { events.has("focus") }

  loop {
    await Window.wait_for(["visibilitychange", "focus"])
    @today = Calendar.today()
  }
}

// A device that has just woken may not have run those tasks yet, so a change asks the clock itself.
internal fn refresh_today() -> Date {
  @today = Calendar.today()
  @today
}
