// Steps a toy economy whose wages, rents and shop prices reset on different calendars.

pub module
