// A tag as it's saved, with the child's id in place of their name, so that each diary can name its
// own child and hide the rest.

pub type Piece = words(Text) | tag(child_id: Text)

pub fn tagged_ids(pieces: [Piece]) -> List<Text> {
  Set.of(pieces.filter_map(piece => if piece is :tag(id) { some(copy id) } else { none }))
    .into_list()
}

pub data NamedChild { key id: Text, first_name: Text, last_name: Text }

pub fn NamedChild.full_name(self) -> Text { "{@first_name} {@last_name}" }
