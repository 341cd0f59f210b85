// What a visitor sees: the idea in a few lines, and the form to sign in.
import router
import ./sign_in { SignInForm }

pub view Welcome() {
  live is_invited = router.segments().first() == "join"

  <main class="welcome">
    <div class="pitch">
      <img src="/hat.svg" alt="" width="88" height="88"/>
      <h1>"Every Vote a Chance"</h1>
      <p class="lead">"For groups that keep having to choose a game, a walk or a film."</p>
    </div>
    <div class="stack entrance">
      if @is_invited {
        <p class="alert primary">
          "You've been invited to a group. Sign in or create an account to join it."
        </p>
      }
      <SignInForm/>
    </div>
    <div class="pitch">
      <p class="slips" aria-hidden="true">
        for _ in 0..3 { <span class="color-0">"Comedy"</span> }
        <span class="color-1">"Horror"</span>
      </p>
      <p>
        "By a show of hands, the one horror fan loses every week. Here everyone puts a ballot in the hat and one is drawn, so horror wins about "
        <strong>"one week in four"</strong>
        "."
      </p>
    </div>
  </main>
}
