# Carefully Overbooked Gym Tours

An HTTP service that overbooks a gym's sales tours according to past attendance, while keeping the
chance of an unattended visitor below the manager's limit.
