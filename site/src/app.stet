import widgets/toasts
import widgets/tooltips
import ./board { Board }
import ./dashboard { Dashboard }
import ./job_card { JobCard }
import ./keyboard
import ./stage { Stage }

view Page() {
  <main class="light" on.keydown={keyboard.press(event)} on.keyup={keyboard.release(event)}>
    <header class="masthead">
      <h1>"The Overeager Back Scratcher"</h1>
      <p>"Twenty springy joints, three cords, no motors and one remarkably patient man."</p>
    </header>
    <div class="theater"><JobCard/><Stage/><Dashboard/></div>
    <Board/>
    <toasts.ToastList/>
    <tooltips.Tooltips/>
  </main>
}
