// What a visitor sees at any address, until they sign in.
import icons { Icon }
import ./sign_in { SignInForm }

pub view Welcome() {
  <main class="welcome">
    <div class="pitch">
      <p class="name"><Icon name={icons.signpost}/>"Working on a Guess"</p>
      <p class="headline">"Keep building while your client sleeps."</p>
      <ol>
        <li>
          <Icon name={icons.moon}/>
          <p><strong>"Ask, and pick a guess. "</strong>"Log the hours that you build on it."</p>
        </li>
        <li>
          <Icon name={icons.sunrise}/>
          <p>
            <strong>"The client wakes up to a ranked list, "</strong>
            "with the most hours at stake on top."
          </p>
        </li>
        <li>
          <Icon name={icons.list_checks}/>
          <p>
            <strong>"Each answer sorts the work "</strong>"into safe, still at risk and rework."
          </p>
        </li>
      </ol>
    </div>
    <div class="door"><SignInForm/></div>
  </main>
}
