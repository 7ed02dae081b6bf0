expect parse_freelancer("say acme   two  spaces ") == :say("acme", "  two  spaces ")
expect parse_freelancer("SAY acme") fails :bad_text
expect parse_freelancer("SAY Acme hello") fails :bad_name
expect parse_freelancer("READ acme bolt") fails :unknown

expect parse_freelancer("CREDIT acme 1h30m") == :credit("acme", 5_400)
expect parse_freelancer("CREDIT acme -45s") == :credit("acme", -45)
expect parse_freelancer("CREDIT acme 10") fails :bad_amount
expect parse_freelancer("CREDIT acme 1500ms") fails :bad_amount
expect parse_freelancer("CREDIT acme 1000001h") fails :range

expect parse_freelancer("spent acme 1m30s") == :spent("acme", 90s)
expect parse_freelancer("SPENT acme 1s") == :spent("acme", 1s)
expect parse_freelancer("SPENT acme 19") fails :bad_time_spent
expect parse_freelancer("SPENT Acme 0s") fails :bad_name
expect parse_freelancer("SPENT acme") fails :unknown

expect parse_freelancer("work acme 1h30m  on it ") == :work("acme", 5_400, " on it ")
expect parse_freelancer("WORK acme 1s 2h") == :work("acme", 1, "2h")
expect parse_freelancer("WORK acme 8h x") == :work("acme", 28_800, "x")
expect parse_freelancer("WORK acme 1000001h x") fails :bad_limit
expect parse_freelancer("WORK acme") fails :bad_limit
expect parse_freelancer("WORK Acme 0s") fails :bad_name
expect parse_freelancer("drop acme") == :drop("acme")
expect parse_freelancer("DROP acme 2") fails :unknown

expect parse_freelancer("waive acme 2") == :waive("acme", 2)
expect parse_freelancer("WAIVE acme") fails :unknown

expect parse_client("SAY \tcafé 👩‍💻") == :say("\tcafé 👩‍💻")
expect parse_client("SAY {"x".repeat(4_096)}") is :say(_)
expect parse_client("SAY {"x".repeat(4_097)}") fails :bad_text

expect parse_client("HISTORY 3 3") == :history(LineRange { first: 3, last: 3 })
expect parse_client("HISTORY 0 3") fails :bad_lines
expect parse_client("HISTORY 4 3") fails :bad_lines
expect parse_client("HISTORY 1 9223372036854775807") fails :bad_lines
expect parse_client("HISTORY bolt 1 3") fails :unknown
expect parse_client("TIMESHEET 2027-02-01 2027-02-29") fails :bad_days
expect parse_client("TIMESHEET 2027-02-02 2027-02-01") fails :bad_days
expect parse_client("TIMESHEET 2027-02-01 2027-02-28 bolt") fails :unknown

test "a message can't redraw the screen, or be anything but UTF-8" {
  byte: u8 = each(0, 8, 13, 27, 127, 255)
  expect parse_client(concat(["SAY hi", [byte], "LINE bolt 1"])) fails :bad_text
}
