// Cuts the names that are printed under the faces and in the key, so that no two are alike.
import markup
import unicode
import ./lettering
import ./names { match_key }

const face_columns = 26
const key_columns = 34

pub data FaceLabel { under_face: Text, in_key: Text }

// Returns a label for each name. Those that no cut tells apart are numbered, in the faces' order.
pub fn choose(full_names: [Text]) -> List<FaceLabel> {
  claim result.size == full_names.size

  // The harm: two faces that can't be told apart on paper.
  claim every id, label in result {
    every other in result[..id] {
      look(label.under_face) != look(other.under_face) and look(label.in_key) != look(other.in_key)
    }
  }

  under_faces = cut_apart(full_names, face_columns)
  in_key = cut_apart(full_names, key_columns)

  // A number mustn't make a label into one that another face has, such as a real "Ann (1)".
  var taken_under_faces = Set.of(under_faces.map(cut => look(cut.text)))
  var taken_in_key = Set.of(in_key.map(cut => look(cut.text)))
  var labels = List<FaceLabel>(), number = 0
  for id, name in full_names {
    invariant every cut in under_faces { taken_under_faces.has(look(cut.text)) }
    invariant every cut in in_key { taken_in_key.has(look(cut.text)) }
    invariant every label in labels {
      taken_under_faces.has(look(label.under_face)) and taken_in_key.has(look(label.in_key))
    }

    // No label so far is like one that a later face will have without a number.
    invariant every label in labels {
      every later in id..full_names.size {
        under_faces[later].needs_number
          or in_key[later].needs_number
          or (look(label.under_face) != look(under_faces[later].text)
            and look(label.in_key) != look(in_key[later].text))
      }
    }

    var label = FaceLabel { under_face: under_faces[id].text, in_key: in_key[id].text }
    if under_faces[id].needs_number or in_key[id].needs_number {
      fork = max(under_faces[id].fork, in_key[id].fork)
      while taken_under_faces.has(look(label.under_face)) or taken_in_key.has(look(label.in_key)) {
        number += 1
        label = FaceLabel {
          under_face: numbered(name, fork, number, face_columns),
          in_key: numbered(name, fork, number, key_columns),
        }
      }

      taken_under_faces.add(look(label.under_face))
      taken_in_key.add(look(label.in_key))
    }

    labels.push(label)
  }

  labels
}

fn numbered(name: Str, fork: Size, number: Int, columns: Int) -> Text {
  ending = " ({number})"
  cut_around(name, fork, columns - ending.size) + ending
}

// A name's fork is its first letter that differs from the name that's most like it.
data Cut { text: Text, fork: Size = 0, needs_number: Bool = false }

// Cuts each name at its end, unless that would make it look like another.
fn cut_apart(full_names: [Text], columns: Int) -> List<Cut> {
  claim result.size == full_names.size
  claim every id, cut in result {
    every other in result[..id] {
      cut.needs_number or other.needs_number or look(cut.text) != look(other.text)
    }
  }

  var cuts = full_names.map(name => Cut { text: lettering.cut(name, columns) })
  spec end_cuts = cuts
  groups = lookalikes(cuts)
  recut = Set.of(groups.flat_map(ids => ids))
  for ids in groups {
    invariant cuts.size == end_cuts.size
    invariant every id, cut in cuts { recut.has(id) or cut.text == end_cuts[id].text }

    for at, fork in forks(ids.map(id => full_names[id])) {
      invariant cuts.size == end_cuts.size
      invariant every id, cut in cuts { recut.has(id) or cut.text == end_cuts[id].text }

      cuts[ids[at]] = Cut { text: cut_around(full_names[ids[at]], fork, columns), fork }
    }
  }

  // A name that was like no other stays as it is, even if a new cut now looks like it.
  alike = Set.of(lookalikes(cuts).flat_map(ids => ids))
  List.filled_by(cuts.size, id => Cut { ..cuts[id], needs_number: recut.has(id) and alike.has(id) })
}

// Returns the positions of each group of cuts that look the same.
fn lookalikes(cuts: [Cut]) -> List<List<Int>> {
  claim every id, cut in cuts {
    every other in 0..id {
      look(cut.text) != look(cuts[other].text)
        or any group in result { group.has(id) and group.has(other) }
    }
  }

  ids = List.filled_by(cuts.size, id => id)
  ids.group_by(id => look(cuts[id].text)).values().filter(group => group.size > 1)
}

// Returns each name's fork. In sorted order, the name that's most like one is next to it.
fn forks(full_names: [Text]) -> List<Size> {
  spelled = full_names.map(name => unicode.graphemes(name).map(letter => match_key(look(letter))))
  order = List.filled_by(spelled.size, id => id).sorted_by(id => spelled[id][..])
  var found: List<Size> = List.filled(spelled.size, 0)
  for at in 1..order.size {
    (one, other) = (order[at - 1], order[at])
    var fork = 0
    while spelled[one].get(fork) is some(letter) and spelled[other].get(fork) == letter {
      fork += 1
    }

    found[one] = max(found[one], fork)
    found[other] = fork
  }

  found
}

// Keeps a name's beginning and the letters around its fork, as in "Bach, Well-Te…Prelude in C".
fn cut_around(name: Str, fork: Size, columns: Int) -> Text {
  if unicode.display_width(name) <= columns { return name }
  letters = unicode.graphemes(name).list()
  onward = letters[fork..].join("")
  room = columns * 2 / 3

  // What leads up to the fork has half of the room, or more if the name ends soon after.
  lead = last_words(letters[..fork].join(""), max(room / 2, room - unicode.display_width(onward)))
  part = unicode.truncate(lead + onward, room)
  unicode.truncate(name, columns - unicode.display_width(part)) + part
}

// Returns as much of a text's end as fits, from the start of a word if it can.
fn last_words(text: Str, columns: Int) -> Text {
  with_space = unicode.truncate_start(text, columns + 1, ellipsis: "")
  with_space.cut(' ').1 else unicode.truncate_start(text, columns, ellipsis: "")
}

// Texts that have the same look can't be told apart on paper.
fn look(text: Str) -> Text {
  printed: Html = "{unicode.nfc(names.straighten(text))}"
  var seen = "", can_join = false
  for char in printed.xml().chars {
    if char.is_unsafe_to_print() or (unicode.is_default_ignorable(char) and not can_join) {
      continue
    }

    seen.push_char(char)
    can_join = char >= first_joining_char
  }

  unicode.words(seen).join(" ")
}

// A joiner can show after an emoji or an Arabic letter, but not in Latin, Greek or Cyrillic.
const first_joining_char = '\u{590}'
