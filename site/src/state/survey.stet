// The route that's open, and all that has been worked out about it.
import ../examples { Example }
import ../rules/inspection { inspect }
import ../rules/limits { Limits }
import ../rules/reading { read_all }
import ../units { System }

pub live profile = Example.library.profile()
pub live limits = Limits {}
pub live system = System.customary

// Resting the straightedge is the slow part, and no other limit makes it start again.
live length = @limits.straightedge
pub live readings = read_all(@profile, @length)
pub live report = inspect(@profile, @readings, @limits)
