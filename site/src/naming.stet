// What each branch is called where it's listed away from the tree. That's its title, unless another
// branch has that too. It then says where it stands, and has a number if that isn't enough.
import ../../share/board { Board }
import ./labels

pub type Names {
  by_cause: Map<Text, Text> = Map(),
  by_name: Map<Text, Text> = Map(),
  numbered: Set<Text> = Set(),
}
  // No two branches go by the same name, whatever their titles are.
  claim every id, name in @by_cause {
    every other_id, other in @by_cause { id == other_id or name != other }
  }
  claim every id, name in @by_cause { @by_name.get(name) == id }

// A branch as it reads. `place` is its first, if it has to give that.
data Listing { cause_id: Text, title: Text, place: Text? }

fn Listing.reads_like(self, other: Listing) -> Bool {
  @title == other.title and @place == other.place
}

pub fn Names.new(board: Board) -> Names {
  // Bare titles go first, since one might read like the name that another branch would be given.
  listed = listings(board).sorted_by(it => it.place is not none)
  var names = Names {}
  for i, it in listed {
    is_alone = listed.count(other => other.reads_like(it)) == 1
    number = if is_alone { none } else { listed[..=i].count(other => other.reads_like(it)) }
    names.add(it, number)
  }

  names
}

// In the tree's order. The fault has nothing above it, so it always goes by its title.
fn listings(board: Board) -> List<Listing> {
  places = board.outlook().boxes.values().group_by(box => Text(box.branch.cause_id()))
  titles = places.values().map(boxes => as_read(boxes[0].branch.title))
  var listed = List<Listing>()
  for cause_id, boxes in places {
    title = as_read(boxes[0].branch.title)
    needs_place = boxes[0].depth > 0 and titles.count(it => it == title) > 1
    place = if needs_place { as_read(labels.place_label(board.tree, boxes[0])) } else { none }
    listed.push(Listing { cause_id, title, place })
  }

  listed
}

// A page doesn't show spare spaces, so they can't tell two branches apart.
fn as_read(text: Str) -> Text { text.words().list().join(" ") }

// If the name is taken, it tries each later number in turn. After none, that's 1.
fn Names.add(edit self, listing: Listing, first_number: Int?) {
  under = if listing.place is some(place) { " (under {place})" } else { "" }
  var number = first_number
  loop {
    numbered = if number is some(it) { " #{it}" } else { "" }
    name = "{listing.title}{numbered}{under}"
    if not @by_name.has(name) {
      @by_cause[listing.cause_id] = name
      @by_name[name] = listing.cause_id
      if number is not none { @numbered.add(listing.cause_id) }
      return
    }

    number = if number is some(it) { it + 1 } else { 1 }
  }
}

pub fn Names.of(self, cause_id: Str) -> Text { @by_cause.get(cause_id) else "A removed branch" }

pub fn Names.cause_called(self, name: Str) -> Text? { @by_name.get(name) }

pub fn Names.is_numbered(self, cause_id: Str) -> Bool { @numbered.has(cause_id) }
