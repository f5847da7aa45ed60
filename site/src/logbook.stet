// What has happened in a game, in words.
import ./game { News }
import ./river

pub data Entry { key id: Int, ticks: Int, news: News }

pub fn Entry.year(self) -> Int { @ticks / game.ticks_per_month / 12 }

pub fn Entry.words(self) -> Text {
  match @news {
    :forked(split, _) =>
      "{split.left + split.right} units forked into {split.left} and {split.right}."
    :choked(mouth) => {
      km = (F64(mouth.length) / 1000.0).to_fixed(1)
      "A mouth choked {km} km out, and gave back {mouth.flow.with_noun("unit", "units")}."
    }
    :reached(island) => "The delta reached {island.name}."
    :ships(:stopped) => "No channel is deep enough. The ships are waiting."
    :ships(:sailing) => "The ships are sailing again."
    :ships(:gave_up) => "The ships gave up, and the port has closed."
  }
}

test "a choked mouth is logged with its length and its water" {
  entry = Entry {
    id: 0,
    ticks: 145,
    news: :choked(river.Mouth { reach: 3, flow: 1, length: 4320 }),
  }

  expect entry.year() == 2
  expect entry.words() == "A mouth choked 4.3 km out, and gave back 1 unit."
}
