// What someone sees before they're in: the sign-in form, or a notice that they're waiting.
import ../../share/pipe { Pipe }
import ./layout { Logo }
import ./pipe_drawing { PipeDrawing }
import ./sign_in { SignInForm }

pub view Welcome() {
  <Doorway><SignInForm/></Doorway>
}

pub view Waiting(reason: Str) {
  // The app opens by itself as soon as they're let in.
  task live { await Server.follow_changes() }

  <Doorway>
    <div class="card stack sign-in">
      <h2>"You've joined"</h2>
      <p>"{reason} This page will open when they have."</p>
      <button on.click={Server.sign_out("/")}>"Sign out"</button>
    </div>
  </Doorway>
}

view Doorway(children: view()) {
  <main class="doorway">
    <div class="stack">
      <p class="row"><Logo/><strong>"Both Halves"</strong></p>
      <h1>"A home isn't finished until both halves of its pipe are clear."</h1>
      <p class="muted">
        "Contractors report each month what they saw and replaced. A program officer accepts or returns every line, and unknown never counts as clear."
      </p>
      <PipeDrawing pipe={Pipe { street: :replaced, private: :unknown }}/>
    </div>
    children()
  </main>
}
