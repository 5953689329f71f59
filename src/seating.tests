fn seated(names: [Text], gossip_count: GossipCount? = none) -> List<Text> {
  arrange(names, gossip_count, :sharp).map(player => player.name)
}

expect seated([]) == ["Mrs. Prattle", "Old Tattle"]
expect seated([" Zoë "]) == ["Zoë", "Mrs. Prattle"]
expect seated(["Ann", "Bob"]) == ["Ann", "Bob"]
expect seated(["Ann", "Bob"], 1) == ["Ann", "Bob", "Mrs. Prattle"]

expect seated(["Ann"], 0) fails :wrong_count
expect seated(["Ann"], 3) fails :wrong_count
expect seated(["Ann", "Bob", "Cy", "Di"]) fails :wrong_count
expect seated([" "]) fails :bad_name
expect seated(["Ann\nBob"]) fails :bad_name
expect seated(["Ann", "ANN"]) fails :name_taken
expect seated(["mrs. prattle"]) fails :name_taken

// U+200B is a space of no width, which comes along with pasted text.
expect seated(["\u{200b}"]) fails :bad_name
expect seated(["Ann", "Ann\u{200b}"]) fails :name_taken

fn person(name: Str) -> Player { Player { name, mind: :human } }

expect is_name_of(person("Zoë"), " ZOE\u{308}\t")
expect not is_name_of(person("Zoë"), "Zoe")
expect not is_name_of(person("Mary Ann"), "MaryAnn")

// In every name `i` pairs with `I`, though Turkish pairs it with `İ`, and `I` with `ı`.
expect seated(["Işık", "IŞIK"]) == ["Işık", "IŞIK"]
expect is_name_of(person("Işık"), "işık") and is_name_of(person("Işık"), "IŞıK")
expect not is_name_of(person("Işık"), "ışık") and not is_name_of(person("İpek"), "Ipek")

// A byte that isn't text doesn't pass for the character that would be printed in its place.
expect not is_name_of(person("Z\u{fffd}"), ['Z', 0xff])

test "a name is judged by what can be seen of it" {
  for code in 0..=0x10ffff {
    unseen = Char.of(u32(code)) else continue
    if not unicode.is_default_ignorable(unseen) { continue }
    expect seated(["{unseen} {unseen}"]) fails :bad_name
    if unseen.is_unsafe_to_print() { continue }

    for twin in ["{unseen} Ann", "A{unseen}nn", "ANN {unseen}"] {
      expect seated(["Ann", twin]) fails :name_taken
      expect is_name_of(person("Ann"), twin) and is_name_of(person(twin), "Ann")
    }

    // Emoji and Persian words need their joiners, so the name itself keeps them.
    expect seated(["Ann", "B{unseen}ob"]) == ["Ann", "B{unseen}ob"]
  }
}
