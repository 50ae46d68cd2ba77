// Who plays a match: their names, their colors and their order.
import unicode

pub const fewest_players = 2
pub const most_players = 4
const longest_name = 12

pub table Color | paint: Literal {
  orange        | "#f2622e"
  blue          | "#3f9bff"
  lime          | "#c4e538"
  violet        | "#d070f0"
}

pub data Friend { name: Text, color: Color }

// She plays a solo run, and the page never names her.
pub const loner = Friend { name: "", color: :orange }

// The name that a player gets if hers is left blank.
pub fn name_for_seat(seat: Int) -> Text { "Player {seat + 1}" }

pub fn line_up(typed: [Text]) -> List<Friend> {
  require typed.size <= most_players

  List.filled_by(typed.size, seat => {
    name = unicode.trim(typed[seat])
    Friend {
      name: if name.is_empty() { name_for_seat(seat) } else { name },
      color: Color.all[seat],
    }
  })
}

// Why these players can't have a match, if there's a reason.
pub fn objection_to(friends: [Friend]) -> Text? {
  if not (fewest_players <= friends.size <= most_players) {
    return "A match is for {fewest_players} to {most_players} players."
  }

  for seat, friend in friends {
    if unicode.grapheme_count(friend.name) > longest_name {
      return "Player {seat + 1}'s name is too long. It can have up to {longest_name} characters."
    }

    key = unicode.name_key(friend.name)
    if friends[..seat].first_where(other => unicode.name_key(other.name) == key) is some(namesake) {
      return "Two players are called {namesake.name}. Give each her own name."
    }
  }

  none
}

// Whether the page could have started a match of these players.
pub fn could_play(friends: [Friend]) -> Bool {
  objection_to(friends) is none
    and friends.all(
      friend => not friend.name.is_empty() and unicode.trim(friend.name) == friend.name
    )
    and Set.of(friends.map(friend => friend.color)).size == friends.size
}

pub fn first_moved_to_last(friends: [Friend]) -> List<Friend> {
  require not friends.is_empty()

  friends[1..] + friends[..1]
}
