// A project's settings, and the parts that people play in it.
import ./places { Place }

// A form shows the message that follows each `where`.
pub type Name = Text
  where not it.is_blank() and it.char_count() <= 60, "Enter a name of up to 60 characters."

pub data Settings { name: Name, client: Name, team_place: Place, client_place: Place }

// A lead is a developer who also looks after the project's people and settings.
pub table Part | label: Str {
  lead         | "Lead"
  developer    | "Developer"
  client       | "Client"
}

pub table Side | label: Str {
  team         | "Team"
  client       | "Client"
}

pub fn are_on_same_side(one: Part, other: Part) -> Bool {
  // The rules and the code both call this, so only this claim would notice a mistake in it.
  claim result == (one == other or (one is not :client and other is not :client))

  (one is :client) == (other is :client)
}
