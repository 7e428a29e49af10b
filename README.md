# modes

A Stet package for nested and parallel state machines. A controller's modes fit in one integer, and its timers in a second.
