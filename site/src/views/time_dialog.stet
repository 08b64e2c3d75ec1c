// Asks when something happened, and stays open until a time is taken or it's canceled.
import widgets/dialog
import ../desk
import ../rules/tallinn

// `on.time` gets each time that can be read, with the clock freshly checked. It either closes the
// dialog, or refuses the time by setting `problem`.
pub view TimeDialog(
  name: Str,
  question: Str,
  accept: Str,
  edit problem: Text?,
  children: view(),
  on.time: Moment,
  on.close,
) {
  var typed = tallinn.write(desk.now)

  fn submit() {
    at = tallinn.parse(@typed.trim()) catch e {
      @problem = "“{@typed}” {e.explanation}."
      return
    }

    desk.check_clock()
    on.time(at)
  }

  <dialog.Dialog aria-label={name} on.close={on.close()}>
    <form on.submit={submit()}>
      children()
      <label>"{question}, in Tallinn time" <input value={edit @typed}/></label>
      if @problem is some(problem) { <p class="alert danger" role="alert">{problem}</p> }
      <footer>
        <button type="button" on.click={on.close()}>"Cancel"</button>
        <button class="primary">{accept}</button>
      </footer>
    </form>
  </dialog.Dialog>
}
