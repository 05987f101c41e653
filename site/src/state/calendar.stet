// Today's date on this device. It's a port so that a test can change the date while no timer runs,
// as happens when a device sleeps.
import locale
import time { Date }

pub port Calendar {
  today() -> Date
}

pub data DeviceCalendar {}

pub DeviceCalendar is Calendar {
  fn today(self) -> Date {
    locale.local_date(Clock.now()) else panic("the clock is out of range")
  }
}
