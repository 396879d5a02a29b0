// What a visitor sees before signing in.
import icons { Icon }
import ./sign_in { SignInForm }

pub view Welcome() {
  <main class="welcome">
    <div class="stack">
      <p class="name"><Icon name={icons.vote}/>"Voter Match"</p>
      <h1>"Find your candidate in fewer questions."</h1>
      <ul>
        <li>
          <Icon name={icons.split}/>
          <p>
            <strong>"What separates them comes first."</strong>
            "You're asked about the issues on which the contenders differ, and about others only while they could find you a match."
          </p>
        </li>
        <li>
          <Icon name={icons.badge_check}/>
          <p>
            <strong>"It stops when it knows."</strong>
            "Once no answer could change who matches you, you see the ranking and the reasons."
          </p>
        </li>
        <li>
          <Icon name={icons.lock}/>
          <p><strong>"Your answers are yours."</strong>"No candidate or moderator can see them."</p>
        </li>
      </ul>
    </div>
    <SignInForm/>
  </main>
}
