expect clock_time(0) == "6:00 am"
expect clock_time(256) == "1:44 am"
expect clock_time(360) == "12:00 am"
expect clock_time(361) == "11:59 pm"
expect clock_time(-365) == "12:05 pm"
expect clock_time(2730) == "8:30 am"  // The longest night begins two mornings before its dawn.
