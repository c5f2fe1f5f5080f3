// Cuts the names that are printed under the faces and in the key, so that no two are alike.
import markup
import unicode
import ./lettering
import ./names { match_key }

// The places where a face's name is printed.
table Place  | columns: Int {
  under_face | 26
  in_key     | 34
}

pub data FaceLabel { under_face: Text, in_key: Text }

// Two labels can't be told apart in some place if they have any of these in common.
fn FaceLabel.looks(self) -> List<(Place, Text)> {
  [(:under_face, look(@under_face)), (:in_key, look(@in_key))]
}

// Returns a label for each name. Those that no cut tells apart are numbered, in the faces' order.
pub fn choose(full_names: [Text]) -> List<FaceLabel> {
  claim result.size == full_names.size

  // The harm: two faces that can't be told apart on paper.
  claim every id, label in result {
    every other in result[..id] {
      look(label.under_face) != look(other.under_face) and look(label.in_key) != look(other.in_key)
    }
  }

  drafts = draft_labels(full_names)

  // A number mustn't make a label into one that another face has, such as a real "Ann (1)".
  var numbering = Numbering {}
  for id, draft in drafts {
    invariant every other in drafts[..id] { numbering.has_taken(other.label) }

    numbering.reserve(draft.label)
  }

  var labels = List<FaceLabel>()
  for id, draft in drafts {
    invariant labels.size == id
    invariant every other in drafts { numbering.has_taken(other.label) }
    invariant every label in labels { numbering.has_taken(label) }

    // No label so far is like one that a later face will have without a number.
    invariant every label in labels {
      every later in id..drafts.size {
        drafts[later].needs_number or are_distinct(label, drafts[later].label)
      }
    }

    labels.push(
      if draft.needs_number {
        numbering.next_label(full_names[id], draft.fork)
      } else {
        draft.label
      }
    )
  }

  labels
}

spec fn are_distinct(one: FaceLabel, other: FaceLabel) -> Bool {
  look(one.under_face) != look(other.under_face) and look(one.in_key) != look(other.in_key)
}

// A face's label before any number is added. If either place needs a number, both get it.
data Draft { label: FaceLabel, fork: Size, needs_number: Bool }

fn draft_labels(full_names: [Text]) -> List<Draft> {
  claim result.size == full_names.size
  claim every id, draft in result {
    every other in result[..id] {
      draft.needs_number or other.needs_number or are_distinct(draft.label, other.label)
    }
  }

  under_faces = cut_apart(full_names, Place.under_face.columns)
  in_key = cut_apart(full_names, Place.in_key.columns)
  List.filled_by(full_names.size, id => Draft {
    label: FaceLabel { under_face: under_faces[id].text, in_key: in_key[id].text },
    fork: max(under_faces[id].fork, in_key[id].fork),
    needs_number: under_faces[id].needs_number or in_key[id].needs_number,
  })
}

// Hands out numbers in order, passing over any that would give a look that's taken.
type Numbering { taken: Set<(Place, Text)> = Set(), last_number: Int = 0 }

spec fn Numbering.has_taken(self, label: FaceLabel) -> Bool {
  @taken.has((:under_face, look(label.under_face))) and @taken.has((:in_key, look(label.in_key)))
}

fn Numbering.reserve(edit self, label: FaceLabel) { @taken.extend(label.looks()) }

fn Numbering.next_label(edit self, name: Str, fork: Size) -> FaceLabel {
  claim @has_taken(result)
  claim every other: FaceLabel {
    if (old self).has_taken(other) { @has_taken(other) and are_distinct(result, other) }
  }

  loop {
    @last_number += 1
    label = FaceLabel {
      under_face: numbered(name, fork, @last_number, :under_face),
      in_key: numbered(name, fork, @last_number, :in_key),
    }

    if label.looks().any(seen => @taken.has(seen)) { continue }
    @reserve(label)
    return label
  }
}

fn numbered(name: Str, fork: Size, number: Int, place: Place) -> Text {
  ending = " ({number})"
  cut_around(name, fork, place.columns - ending.size) + ending
}

// A name's fork is its first letter that differs from the name that's most like it.
data Cut { text: Text, fork: Size = 0, needs_number: Bool = false }

// Cuts each name at its end, unless that would make it look like another.
fn cut_apart(full_names: [Text], columns: Int) -> List<Cut> {
  claim result.size == full_names.size
  claim every id, cut in result {
    every other in result[..id] {
      cut.needs_number or other.needs_number or look(cut.text) != look(other.text)
    }
  }

  var cuts = full_names.map(name => Cut { text: lettering.cut(name, columns) })
  spec end_cuts = cuts
  groups = lookalikes(cuts)
  recut = Set.of(groups.flat_map(ids => ids))
  for ids in groups {
    invariant cuts.size == end_cuts.size
    invariant every id, cut in cuts { recut.has(id) or cut.text == end_cuts[id].text }

    for at, fork in forks(ids.map(id => full_names[id])) {
      invariant cuts.size == end_cuts.size
      invariant every id, cut in cuts { recut.has(id) or cut.text == end_cuts[id].text }

      cuts[ids[at]] = Cut { text: cut_around(full_names[ids[at]], fork, columns), fork }
    }
  }

  // A name that was like no other stays as it is, even if a new cut now looks like it.
  alike = Set.of(lookalikes(cuts).flat_map(ids => ids))
  List.filled_by(cuts.size, id => Cut { ..cuts[id], needs_number: recut.has(id) and alike.has(id) })
}

// Returns the positions of each group of cuts that look the same.
fn lookalikes(cuts: [Cut]) -> List<List<Int>> {
  claim every id, cut in cuts {
    every other in 0..id {
      look(cut.text) != look(cuts[other].text)
        or any group in result { group.has(id) and group.has(other) }
    }
  }

  ids = List.filled_by(cuts.size, id => id)
  ids.group_by(id => look(cuts[id].text)).values().filter(group => group.size > 1)
}

// Returns each name's fork. In sorted order, the name that's most like one is next to it.
fn forks(full_names: [Text]) -> List<Size> {
  spelled = full_names.map(name => unicode.graphemes(name).map(letter => match_key(look(letter))))
  order = List.filled_by(spelled.size, id => id).sorted_by(id => spelled[id][..])
  var found: List<Size> = List.filled(spelled.size, 0)
  for at in 1..order.size {
    (one, other) = (order[at - 1], order[at])
    var fork = 0
    while spelled[one].get(fork) is some(letter) and spelled[other].get(fork) == letter {
      fork += 1
    }

    found[one] = max(found[one], fork)
    found[other] = fork
  }

  found
}

// Keeps a name's beginning and the letters around its fork, as in "Bach, Well-Te…Prelude in C".
fn cut_around(name: Str, fork: Size, columns: Int) -> Text {
  if unicode.display_width(name) <= columns { return name }
  letters = unicode.graphemes(name).list()
  onward = letters[fork..].join("")

  // The part around the fork is what tells the faces apart, so it may have most of the line. The
  // other third is kept for the name's beginning, which is what a reader knows it by.
  room = columns * 2 / 3

  // What leads up to the fork has half of the room, or more if the name ends soon after.
  lead = last_words(letters[..fork].join(""), max(room / 2, room - unicode.display_width(onward)))
  part = unicode.truncate(lead + onward, room)
  unicode.truncate(name, columns - unicode.display_width(part)) + part
}

// Returns as much of a text's end as fits, from the start of a word if it can.
fn last_words(text: Str, columns: Int) -> Text {
  with_space = unicode.truncate_start(text, columns + 1, ellipsis: "")
  with_space.cut(' ').1 else unicode.truncate_start(text, columns, ellipsis: "")
}

// Texts that have the same look can't be told apart on paper.
fn look(text: Str) -> Text {
  printed: Html = "{unicode.nfc(names.straighten(text))}"
  var seen = "", can_join = false
  for char in printed.xml().chars {
    if char.is_unsafe_to_print() or (unicode.is_default_ignorable(char) and not can_join) {
      continue
    }

    seen.push_char(char)
    can_join = char >= first_joining_char
  }

  unicode.words(seen).join(" ")
}

// A joiner can show after an emoji or an Arabic letter, but not in Latin, Greek or Cyrillic.
const first_joining_char = '\u{590}'
