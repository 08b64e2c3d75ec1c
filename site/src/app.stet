import icons { Icon }
import widgets/dialog
import widgets/tabs
import widgets/toasts
import widgets/tooltips
import ./desk
import ./rules/rollout { Rollout }
import ./views/blackouts { Blackouts }
import ./views/board { Board }
import ./views/handover { Handover }
import ./views/overview { Overview }
import ./views/paste_dialog { PasteDialog }
import ./views/periods { Periods }
import ./views/plan_form { PlanForm }
import ./views/practice_bar { PracticeBar }
import ./views/steps { Steps }
import ./views/top_bar { TopBar }
import ./views/track { Track }
import ./words

// Nothing on the page throws a rollout away without asking.
claim before handover.replace_rollout(_) { dialog.confirm returned true }
claim before Rollout.start_afresh(_) { dialog.confirm returned true }

table Section | label: Str {
  overview    | "Overview"
  periods     | "Periods"
  steps       | "Steps"
  plan        | "Plan"
}

view Page() {
  var section = Section.overview
  var is_pasting = false

  <div class="shell">
    <TopBar/>
    <main class="flow">
      if desk.is_practicing { <PracticeBar/> }
      if desk.is_unreadable {
        <p class="alert danger" role="alert">
          "The rollout that's saved in this browser couldn't be read, so this is a blank one."
        </p>
      }
      <header>
        <hgroup>
          <h1>{desk.rollout.name}</h1>
          <p>"It's {words.moment(desk.now)} in Tallinn."</p>
        </hgroup>
        if not desk.is_practicing { <Handover/> }
        <button
          class="primary"
          on.click={
            desk.check_clock()
            @is_pasting = true
          }
        >
          <Icon name={icons.clipboard_paste}/>"Paste counts"
        </button>
      </header>
      <Track/>
      <Board/>
      <tabs.Tabs
        id="sections"
        aria-label="Sections"
        items={Section.all}
        selected={@section}
        on.select={@section = value}
      >
        view label(tab) { {tab.label} }
      </tabs.Tabs>
      // The key keeps a selection or a draft from following the person into the other rollout.
      <tabs.Panel id="sections" class="stack" key={desk.is_practicing}>
        match @section {
          :overview => <Overview/>
          :periods => <Periods/>
          :steps => <Steps/>
          :plan => {}
        }
        // The plan is only hidden, so that what's typed in it survives a look at another section.
        <div class="planning" hidden={@section != :plan}>
          <PlanForm key={(desk.rollout.name, desk.rollout.plan)}/>
          <Blackouts/>
        </div>
      </tabs.Panel>
    </main>
    if @is_pasting { <PasteDialog on.close={@is_pasting = false}/> }
    <dialog.ConfirmDialog/>
    <toasts.ToastList/>
    <tooltips.Tooltips/>
  </div>
}
