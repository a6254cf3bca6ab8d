// The things that can be on the sill, and what the page calls each.
import ./gift { Gift }
import ./levels
import ./puzzle { Puzzle }

pub type Place = level(number: Int) | studio | sent(Gift)

// The name that its mirrors are saved under.
pub fn Place.key(self) -> Text {
  match self {
    :level(number) => levels.all[number].title
    :studio => "Studio"
    :sent(present) => present.code()
  }
}

pub fn Place.of_key(key: Str) -> Place? {
  if key == Place.studio.key() { return :studio }
  :level(try levels.all.find_where(level => level.title == key))
}

// This fails only for a gift.
pub fn Place.puzzle(self) -> Puzzle {
  match self {
    :level(number) => levels.all[number].puzzle()
    :studio => gift.studio()
    :sent(present) => present.puzzle(gift.studio().shards)
  }
}

pub data Caption { kind: Text, title: Text, note: Text }

pub fn Place.caption(self) -> Caption {
  match self {
    :level(number) => Caption {
      kind: "Level {number + 1} of {levels.all.size}",
      title: levels.all[number].title,
      note: levels.all[number].note,
    }
    :studio => Caption {
      kind: "Make your own",
      title: "Studio",
      note: "Make any picture you like in the frame, at any hour. Then send it to a friend as a puzzle.",
    }
    :sent(_) => Caption {
      kind: "From a link",
      title: "A gift of light",
      note: "Someone made this from these very shards. Drag each patch into the picture, and spin it by its knob.",
    }
  }
}

// Where to go after a win.
pub fn Place.next(self) -> Place {
  match self {
    :level(number) if number + 1 < levels.all.size => :level(number + 1)
    else => :studio
  }
}
