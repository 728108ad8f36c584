// What people have said about a question: the guesses that they made, and their comments.
import avatar { Avatar }
import ../../src/comments { ShownComment }
import ../../src/shown_questions { ShownGuess }
import ./author_parts { AuthorName, Signature }
import ./question_parts { OptionText }
import ./time_ago { TimeAgo }

pub view GuessHistory(guesses: List<ShownGuess>) {
  <ol class="thread guesses">
    for i, guess in guesses key i {
      <Post name={guess.author.name} at={guess.at}>
        view byline() {
          <strong><AuthorName author={guess.author}/></strong>
          if i == 0 { " guessed " } else { " changed the guess " }
        }
        <p><OptionText option={guess.option} text={guess.text}/></p>
        if not guess.reason.is_blank() { <p class="written muted">{guess.reason}</p> }
      </Post>
    }
  </ol>
}

pub view Discussion(project_id: Text, number: Int, thread: List<ShownComment>) {
  if not thread.is_empty() {
    <ol class="thread comments">
      for i, comment in thread key i {
        <Post name={comment.author.name} at={comment.at}>
          view byline() { <Signature comment={comment}/> " wrote " }
          <p class="written">{comment.text}</p>
        </Post>
      }
    </ol>
  }
  <form
    on.submit={
      await Server.comments.add(project_id, number, form)
      form.reset()
    }
  >
    <div>
      <textarea
        name="text"
        rows="2"
        aria-label="Your comment"
        placeholder="Ask for more detail, or add some"
        required
      ></textarea>
    </div>
    <button>"Comment"</button>
  </form>
}

view Post(name: Str, at: Moment, byline: view(), children: view()) {
  <li>
    <Avatar name={name}/>
    <div>
      <p class="byline">
        byline()
        <TimeAgo at={at}/>
      </p>
      children()
    </div>
  </li>
}
