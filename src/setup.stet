import ./fading { Window }
import ./roster { Roster }
import ./schedule { Schedule }

// What's fixed at startup. The tokens aren't here, since only signing in needs them.
pub data Setup { office: Roster, schedule: Schedule, window: Window }
