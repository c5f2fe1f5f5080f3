fn under_faces(full_names: [Text]) -> List<Text> {
  choose(full_names).map(label => label.under_face)
}

const bach = "Bach, Well-Tempered Clavier,"

test "names that would be cut alike keep their beginnings, and the words where they differ" {
  expect choose(["{bach} Prelude in C", "{bach} Prelude in D"]) == [
    FaceLabel {
      under_face: "Bach, Well-Te…Prelude in C",
      in_key: "Bach, Well-T…Clavier, Prelude in C",
    },
    FaceLabel {
      under_face: "Bach, Well-Te…Prelude in D",
      in_key: "Bach, Well-T…Clavier, Prelude in D",
    },
  ]
  expect under_faces([
    "{bach} Book 1, Prelude and Fugue in C",
    "{bach} Book 2, Prelude and Fugue in C",
  ]) == ["Bach, We…Book 1, Prelude …", "Bach, We…Book 2, Prelude …"]
}

test "a name is cut anew only in the place where it would be alike" {
  expect choose(["{bach} Fugue in C", "{bach} Prelude in C"]).map(label => label.in_key)
    == ["{bach} Fugu…", "{bach} Prel…"]
}

test "a name that begins another shows its end" {
  expect under_faces(["{bach} Prelude in C sharp", "{bach} Prelude in C"])
    == ["Bach, Well-Temp…in C sharp", "Bach, Well-Te…Prelude in C"]
}

test "a capital or a curly apostrophe isn't the part that differs" {
  expect under_faces([
    "{bach} Anna's Book, Prelude and Fugue in C",
    "{bach} anna’s book, Prelude and Fugue in D",
  ]) == ["Bach, Well-…and Fugue in C", "Bach, Well-…and Fugue in D"]
}

test "names that are still alike have the same number in both places" {
  full_names = ["1", "2"].flat_map(book => {
    ["C", "D"].map(note => "{bach} {book}, Prelude and Fugue in {note}")
  })

  labels = choose(full_names)
  expect labels[0].under_face == "Bach, W…and Fugue in C (1)"
  for id, label in labels {
    expect label.under_face.ends_with(" ({id + 1})") and label.in_key.ends_with(" ({id + 1})")
  }
}

test "short names that differ only in what doesn't print get numbers that no name has" {
  expect under_faces(["Ann", "Ann (1)", "Ann\u{200d}"]) == ["Ann (2)", "Ann (1)", "Ann\u{200d} (3)"]
  expect under_faces(["A\u{1}", "A\u{2}"]) == ["A\u{1} (1)", "A\u{2} (2)"]
}

test "a joiner that shows needs no number" {
  full_names: List<Text> = ["👩\u{200d}💻", "👩💻", "می\u{200c}رم", "میرم"]
  expect under_faces(full_names) == full_names
}

test "a name stays as it is, even if another's new cut looks like it" {
  expect under_faces(["{bach} Prelude in C", "{bach} Prelude in D", "Bach, Well-Te…Prelude in C"])
    == ["Bach, Wel…Prelude in C (1)", "Bach, Well-Te…Prelude in D", "Bach, Well-Te…Prelude in C"]
}

test "labels fit and differ, whatever the names hold" (common: Text, middles: List<Text>) {
  full_names = Set.of(middles.map(middle => {
    unicode.words("{bach}{common}{middle}{common}").join(" ")
  })).keys()

  labels = choose(full_names)
  expect Set.of(labels.map(label => label.under_face)).size == full_names.size
  expect Set.of(labels.map(label => label.in_key)).size == full_names.size
  for label in labels {
    expect unicode.display_width(label.under_face) <= 26
    expect unicode.display_width(label.in_key) <= 34
  }
}
