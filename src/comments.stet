// Each question's discussion, where either side can ask what the other meant.
import server/backend { Tx, User }
import server/private_rows { Private }
import ../share/project { Side }
import ../share/wording { Message }
import ./access { Viewer }
import ./authors { Author }
import ./records { Comment }
import ./state { State }

pub data ShownComment { text: Text, author: Author, side: Side, at: Moment }

// The oldest comes first.
pub fn on_question(db: State, viewer: Viewer, number: Int) -> List<ShownComment> {
  viewer.comments(db, number).map(comment => ShownComment {
    text: comment.text,
    author: Author(db, comment.author_id),
    side: viewer.side_of(db, comment.author_id),
    at: comment.at,
  })
}

// A closed question can still be discussed.
export mutation add(
  user: User,
  edit db: State,
  edit tx: Tx,
  project_id: Text,
  number: Int,
  text: Message,
) {
  _ = access.viewer(db, user, project_id, :see).question(db, number)
  comment = Comment { text, author_id: user.id, at: tx.now }
  db.comments.insert((project_id, number, tx.new_id()), Private(project_id, comment))
}
