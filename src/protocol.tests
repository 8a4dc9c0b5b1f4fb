expect parse_login("login abc") == "abc"
expect parse_login("login") is none

expect parse_command(" skip  Bo ") == :skip("bo")
expect parse_command("skip b/o") fails :no_such_person
expect parse_command("skip bo cy") fails :bad_command
expect parse_command("skpi bo") fails :bad_command
expect parse_command([0xff]) fails :bad_command

expect parse_command("report") == :report(:teams)
expect parse_command("report people") == :report(:people)
expect parse_command("report teams") fails :bad_command
expect parse_command("report people now") fails :bad_command

expect parse_command("say  say,  café? ") == :say("say,  café?")
expect parse_command("say ") fails :bad_text

test "a message can't hold a return, an escape or a line separator" {
  unsafe = each(u32(0x0d), u32(0x1b), u32(0x85), u32(0x2028))
  expect parse_command("say a{Char.of(unsafe) else panic("it's a character")}b") fails :bad_text
}

test "any line is parsed or refused" (line: List<u8>) {
  _ = parse_command(concat([each("", "say ", "skip "), line])) catch _ {}
}

expect [1ms, 59s, 60s, 90s].map(time => time_text(time)) == ["1s", "59s", "1m", "1m30s"]
expect time_text(0s) == "1s" and time_text(-1m) == "1s"

test "the help's explanations line up, and mention the late seating, expiry and thin teams" {
  rows = help.lines().filter(line => line.starts_with("help "))
  columns = rows.map(row => row.size - (row.cut_text("  ").1 else "").trim_start().size)
  expect Set.of(columns).size == 1

  for (command, words) in [
    ("join", "late seating"),
    ("join", "expires"),
    ("report", "thin teams"),
  ] {
    expect rows.any(row => row.starts_with("help {command}  ") and row.contains(words))
  }
}
