// What a visitor sees: how the list works, beside the form for signing in.
import icons { Icon }
import ../../share/kinds { Kind }
import ../../src/garden
import ./plot_picture { PlotPicture }
import ./sign_in { SignInForm }

pub view Welcome() {
  live garden_name = Server.garden.name()

  <main class="welcome">
    <div class="stack">
      <div class="row">
        <PlotPicture kind={Kind { size: :large, sun: :full, beds: :ground }}/>
        <PlotPicture kind={Kind { size: :medium, sun: :partial, beds: :raised }}/>
        <PlotPicture kind={Kind { size: :small, sun: :shade, beds: :ground }}/>
      </div>
      <div>
        <p class="eyebrow">{@garden_name else ""}</p>
        <h1>"Wait for the plot you actually want"</h1>
      </div>
      <HowItWorks/>
    </div>
    <SignInForm/>
  </main>
}

pub view HowItWorks() {
  <ul class="how-it-works">
    <li>
      <Icon name={icons.list_checks}/>
      <p>
        <strong>"Tick what you'd accept. "</strong>
        "Each vacant plot is offered to the longest-waiting person it suits."
      </p>
    </li>
    <li>
      <Icon name={icons.shield_check}/>
      <p>
        <strong>"Being choosy is free. "</strong>
        "If a plot doesn't suit you, it passes you by and you keep your place."
      </p>
    </li>
    <li>
      <Icon name={icons.undo_2}/>
      <p>
        <strong>"You can say no once. "</strong>
        "Decline two plots that suit you, and you go to the back."
      </p>
    </li>
  </ul>
}
