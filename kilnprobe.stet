// Turns a kiln's thermocouple voltages into temperatures, for firmware in C.
must not panic
must terminate

import ./curve
