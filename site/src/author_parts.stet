// How the screens name an author. A name is in a <bdi>, so that it can't reorder the text beside
// it.
import ../../src/authors { Author }
import ../../src/comments { ShownComment }

// The address is a tooltip. A phone has none, so a press shows it too.
pub view AuthorName(author: Author) {
  var is_open = false

  <span class="author">
    <button
      type="button"
      class="link"
      data-tip={author.address}
      aria-expanded={@is_open}
      on.click={@is_open = not @is_open}
    >
      <bdi>{author.name}</bdi>
    </button>
    if @is_open { " " <span class="address">{author.address}</span> }
  </span>
}

// The side comes first, where no name can imitate it.
pub view Signature(comment: ShownComment) {
  <span class="badge" class.primary={comment.side is :client}>{comment.side.label}</span>
  " "
  <strong><bdi>{comment.author.name}</bdi></strong>
  " "
  <span class="address">{comment.author.address}</span>
}
