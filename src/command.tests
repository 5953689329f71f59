const street: List<Neighbor> = [:sid, :gus, :dot]

expect parse("1", street) == :knock(:sid)
expect parse(" 3\t", street) == :knock(:dot)
expect parse("GUS", street) == :knock(:gus)
expect parse("Quit", street) == :quit
expect parse("try 3 sid", street) == :imagine([:dot, :sid])
expect parse("card", street) == :card
expect parse(" Hopes ", street) == :hopes
expect parse("hopes a", street) is none
expect parse("SWAP", street) == :swap
expect parse("swap c", street) is none
expect parse("\tStory ", street) == :story
expect parse("story 2", street) is none
expect parse("", street) == :look

test "a line that names no door is no command" {
  expect parse(
    each("0", "4", "-1", "1 2", "1.", "99999999999999999999999", "sidney", "try", "try 1 4"),
    street,
  ) is none
}

test "every neighbor can be named as the screen shows them" {
  neighbor = each(Neighbor.all)
  expect parse(neighbor.title, street) == :knock(neighbor)
}

expect is_quit(" Quit\t") and not is_quit("quit now") and not is_quit("")

test "`quit` is typed the same way at every prompt" {
  stray = u8(each(0..=255))
  for line in [
    concat([[stray], "quit"]),
    concat(["QU", [stray], "IT"]),
    concat(["Quit", [stray]]),
  ] {
    expect is_quit(line) == (parse(line.utf8_lossy(), street) is some(:quit))
  }
}

test parse_swap_answer {
  "a"      => :card(0)
  " F\t"   => :card(5)
  ""       => :keep
  "  "     => :keep
  " Quit " => :quit
}

test "nothing else answers the question that `swap` asks" {
  expect parse_swap_answer(each("g", "`", "@", "ab", "a b", "a.", "1", "é", "card", "quit a"))
    is none
}
