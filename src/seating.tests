fn seated(names: [Text], gossip_count: GossipCount? = none) -> List<Text> {
  arrange(names, gossip_count, :sharp).map(player => player.name)
}

expect seated([]) == ["Mrs. Prattle", "Old Tattle"]
expect seated([" Zoë "]) == ["Zoë", "Mrs. Prattle"]
expect seated(["Ann", "Bob"]) == ["Ann", "Bob"]
expect seated(["Ann", "Bob"], 1) == ["Ann", "Bob", "Mrs. Prattle"]

expect seated(["Ann"], 0) fails :wrong_count
expect seated(["Ann"], 3) fails :wrong_count
expect seated(["Ann", "Bob", "Cy", "Di"]) fails :wrong_count
expect seated([" "]) fails :bad_name
expect seated(["Ann\nBob"]) fails :bad_name
expect seated(["Ann", "ANN"]) fails :name_taken
expect seated(["mrs. prattle"]) fails :name_taken

// U+200B is a space of no width, which comes along with pasted text.
expect seated(["\u{200b}"]) fails :bad_name
expect seated(["Ann", "Ann\u{200b}"]) fails :name_taken

test "a name is judged by what can be seen of it" {
  for code in 0..=0x10ffff {
    unseen = Char.of(u32(code)) else continue
    if not unicode.is_default_ignorable(unseen) { continue }
    expect seated(["{unseen} {unseen}"]) fails :bad_name
    if unseen.is_unsafe_to_print() { continue }

    for twin in ["{unseen} Ann", "A{unseen}nn", "ANN {unseen}"] {
      expect seated(["Ann", twin]) fails :name_taken
    }

    // Emoji and Persian words need their joiners, so the name itself keeps them.
    expect seated(["Ann", "B{unseen}ob"]) == ["Ann", "B{unseen}ob"]
  }
}
