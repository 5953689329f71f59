fn seated(names: [Text], gossip_count: GossipCount? = none) -> List<Text> {
  arrange(names, gossip_count, :sharp).map(player => player.name)
}

expect seated([]) == ["Mrs. Prattle", "Old Tattle"]
expect seated([" Zoë "]) == ["Zoë", "Mrs. Prattle"]
expect seated(["Ann", "Bob"]) == ["Ann", "Bob"]
expect seated(["Ann", "Bob"], 1) == ["Ann", "Bob", "Mrs. Prattle"]

expect seated(["Ann"], 0) fails :wrong_count
expect seated(["Ann"], 3) fails :wrong_count
expect seated(["Ann", "Bob", "Cy", "Di"]) fails :wrong_count
expect seated([" "]) fails :bad_name
expect seated(["Ann\nBob"]) fails :bad_name
expect seated(["Ann", "ANN"]) fails :name_taken
expect seated(["mrs. prattle"]) fails :name_taken

// U+200B is a space of no width, which comes along with pasted text.
expect seated(["\u{200b}"]) fails :bad_name
expect seated(["Ann", "Ann\u{200b}"]) fails :name_taken
