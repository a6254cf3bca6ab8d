// Which puzzle is meant, by where it comes from, and what the page calls each.
import ./endless/id { Grade, Id }
import ./endless/maker
import ./game { Game }
import ./gift { Gift }
import ./levels

pub type Source = level(number: Int) | endless(Id) | studio | sent(Gift)

// The name that its mirrors are saved under.
pub fn Source.key(self) -> Text {
  match self {
    :level(number) => levels.all[number].title
    :endless(id) => id.code()
    :studio => "Studio"
    :sent(present) => present.code()
  }
}

// Only a level or the studio is found by its key. The others have addresses.
pub fn Source.of_key(key: Str) -> Source? {
  if key == Source.studio.key() { return :studio }
  :level(try levels.all.find_where(level => level.title == key))
}

// Its game, before any move. This fails only for a gift.
pub fn Source.game(self) -> Game {
  match self {
    :level(number) => levels.all[number].game()
    :endless(id) => Game(maker.puzzle_of(id))
    :studio => Game(gift.studio())
    :sent(present) => Game(present.puzzle())
  }
}

pub data Caption { kind: Text, title: Text, note: Text }

pub fn Source.caption(self) -> Caption {
  match self {
    :level(number) => Caption {
      kind: "Level {number + 1} of {levels.all.size}",
      title: levels.all[number].title,
      note: levels.all[number].note,
    }
    :endless(id) => Caption { kind: "Endless", title: id.title(), note: advice(id.grade) }
    :studio => Caption {
      kind: "Make your own",
      title: "Studio",
      note: "Make any picture you like in the frame, at any hour. Then send it to a friend as a puzzle.",
    }
    :sent(_) => Caption {
      kind: "From a link",
      title: "A gift of light",
      note: "Someone made this from these very shards. Drag each patch into the picture, and spin it by its knob.",
    }
  }
}

table advice(grade: Grade) -> Str {
  :easy   => "The picture is its own mirror image, but spinning a shard never flips it over."
  :medium => "The paler parts need patches to overlap, and their edges show where each one goes."
  :hard   => "Some shards serve both pictures. Watch the two small views as you move one."
}

// Where to go after a win.
pub fn Source.next(self) -> Source {
  match self {
    :level(number) if number + 1 < levels.all.size => :level(number + 1)
    :endless(id) => :endless(id.next())
    else => :studio
  }
}
