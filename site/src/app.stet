import icons { Icon }
import ./desk
import ./views/board { Board }
import ./views/practice_bar { PracticeBar }
import ./views/track { Track }
import ./words

view Page() {
  <div class="shell">
    <header>
      <span class="brand"><Icon name={icons.hourglass}/>"Rollout Waiting Room"</span>
    </header>
    <main class="flow">
      <PracticeBar/>
      <header>
        <hgroup>
          <h1>{desk.rollout.name}</h1>
          <p>"It's {words.moment(desk.now)} in Tallinn."</p>
        </hgroup>
      </header>
      <Track/>
      <Board/>
    </main>
  </div>
}
