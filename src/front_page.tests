import ./sample { bridge, millbrook }

test "a landmark's headlines say whether it's past or still to come" {
  for issue in 0..=calendar.last_issue {
    text = headline(millbrook, issue).text
    if not text.contains("IRON BRIDGE") { continue }
    expect text.ends_with("OPENS TODAY!") == (issue == bridge.opened)
    expect text.ends_with(" OLD") == (issue > bridge.opened)
  }
}

expect headline(millbrook, 960).text == "IRON BRIDGE OPENS TODAY!"
expect headline(millbrook, 960 + 522).text == "IRON BRIDGE IS 10 YEARS OLD"
expect headline(millbrook, 513).text == "WALL STREET IN PANIC"
expect title(millbrook) == "The Millbrook Clarion"

expect volume(0) == "Vol. 31 No. 1"
  and volume(52) == "Vol. 31 No. 53"
  and volume(53) == "Vol. 32 No. 1"
