// The office's calendar. Everyone goes by the server's time zone, so they agree on what's due.
import time { Date }
import server/backend { ServerZone }

pub fn today(now: Moment, zone: ServerZone) -> Date { zone.to_local(now).date }
