const monday = 1_791_158_400_000

expect full_date(monday - 1) == "Sun 4 Oct 2026"
expect period(monday + 9 * hour, monday + 11 * hour) == "Mon 5 Oct 09:00 – 11:00"
expect period(monday + 23 * hour, monday + day) == "Mon 5 Oct 23:00 – Tue 6 Oct 00:00"
expect period(monday + 5 * second, monday + 65 * second) == "Mon 5 Oct 00:00:05 – 00:01:05"
expect moment(-minute) == "Wed 31 Dec 23:59"

expect [999, 1000, 1999, 90_000, 90 * minute, 3 * day - hour].map(length)
  == ["999 ms", "1 s", "1.9 s", "1 min", "1.5 h", "3 days"]

expect [0, 1, 125, 999, 1000].map(part => percent(part, 1000))
  == ["0%", "<1%", "13%", ">99%", "100%"]

expect fetches(1) == "1 fetch" and fetches(1200) == "1,200 fetches"
