// Each screen has its own address, and is imported here so that the page has it.
import calls { CallError }
import ./views/farm_screen
import ./views/forecast_screen
import ./views/frame { Frame }
import ./views/ledger_screen
import ./views/log_screen
import ./views/search_screen
import ./views/shed_screen

view Missing(error: CallError) at else in Frame {
  <h1>{error.message}</h1>
  <p><a href="/">"Go to the shed"</a></p>
}
