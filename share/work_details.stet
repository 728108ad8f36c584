import time
import ./hours { DayHours }
import ./wording { Line }

// The part of an entry of work that its author can correct.
pub data WorkDetails { summary: Line, day: time.Date, hours: DayHours }
