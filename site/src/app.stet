// Each screen has its own address, and is imported here so that the page has it.
import calls { CallError }
import widgets/dialog
import ./state/calendar { Calendar, DeviceCalendar }
import ./state/station
import ./views/farm_screen
import ./views/forecast_screen
import ./views/frame { Frame }
import ./views/ledger_screen
import ./views/log_screen
import ./views/recovery_screen
import ./views/search_screen
import ./views/shed_screen

with Calendar = DeviceCalendar {}

// Replacing the farm is the one step that can't be taken back.
claim before station.replace_farm(_, _) { dialog.confirm returned true }

view Missing(error: CallError) at else in Frame {
  <h1>{error.message}</h1>
  <p><a href="/">"Go to the shed"</a></p>
}
