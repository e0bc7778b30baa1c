// Follows individual tulip bulbs from one spring to the next, for a caller in C.
