// The values that options take, each with its complaint for a wrong one.
import tzdata
import ../message
import ../units { Decibels }

pub type ToleranceOption = Decibels where 0 <= it <= 999.9, "has to be from 0 to 999.9"
pub type LevelOption = Decibels where -999.9 <= it <= 999.9, "has to be from -999.9 to 999.9"

pub type TimeOption = Moment where units.to_second(it) is not none, "has to be in whole seconds"

pub type ZoneOption = Text
  where tzdata.load(it) is not none, "has to be an IANA name, such as Europe/Berlin"

pub type HeartbeatOption = Duration
  where message.to_heartbeat(it) is not none, "has to be whole seconds, from 1s to 10,000 years"
