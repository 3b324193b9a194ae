# Room conflicts

Converts a library's table of clashing rooms into shared resources, and its events into bookings.
