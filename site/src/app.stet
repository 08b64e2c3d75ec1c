import icons { Icon }
import widgets/toasts
import widgets/tooltips
import ./desk
import ./views/board { Board }
import ./views/overview { Overview }
import ./views/paste_dialog { PasteDialog }
import ./views/practice_bar { PracticeBar }
import ./views/top_bar { TopBar }
import ./views/track { Track }
import ./words

view Page() {
  var is_pasting = false

  <div class="shell">
    <TopBar/>
    <main class="flow">
      if desk.is_practicing { <PracticeBar/> }
      if desk.is_unreadable {
        <p class="alert danger" role="alert">
          "The rollout that's saved in this browser couldn't be read, so this is a blank one."
        </p>
      }
      <header>
        <hgroup>
          <h1>{desk.rollout.name}</h1>
          <p>"It's {words.moment(desk.now)} in Tallinn."</p>
        </hgroup>
        <button
          class="primary"
          on.click={
            desk.check_clock()
            @is_pasting = true
          }
        >
          <Icon name={icons.clipboard_paste}/>"Paste counts"
        </button>
      </header>
      <Track/>
      <Board/>
      <Overview/>
    </main>
    if @is_pasting { <PasteDialog on.close={@is_pasting = false}/> }
    <toasts.ToastList/>
    <tooltips.Tooltips/>
  </div>
}
