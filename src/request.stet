// What a user asks of their own device. refusals.accept turns it into a change, or refuses it.
import ./calendar { NewSeries }
import ./endings { Ending }
import ./exceptions { Action }
import ./pattern { Day }
import ./series { Revision }

// The creator is only needed where a device has several series with the name.
pub data SeriesName { creator: Text? = none, name: Text }

pub type Request =
  | create(NewSeries)
  | revise(SeriesName, Revision)
  | end(SeriesName, Ending)
  | occurrence(SeriesName, original: Day, Action)
  | carry(SeriesName, from: Day, to: Day)
