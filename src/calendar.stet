import settings
import time { Date }
import zone { Zone }

// Returns the federation's date at that moment. An evening game is often tomorrow's in UTC.
pub fn date_at(now: Moment) -> Date { settings.Given<Zone>.get().to_local(now).date }
