// Whoever wrote something in a project's log, as the screens show them.
import ./account
import ./state { State }

// Anyone can take any name, so only `address` shows who it really was.
pub data Author { name: Text, address: Text }

pub fn Author.new(db: State, user_id: Str) -> Author {
  Author { name: account.name_of(db, user_id), address: db.address_of(user_id) }
}
