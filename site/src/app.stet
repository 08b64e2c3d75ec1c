import icons { Icon }
import router
import widgets/dialog
import widgets/tabs
import widgets/toasts
import widgets/tooltips
import ./desk
import ./rules/draft { Draft }
import ./rules/rollout { Rollout }
import ./rules/typing { PlanEntry, Typing }
import ./views/blackouts { Blackouts }
import ./views/board { Board }
import ./views/handover { Handover }
import ./views/outages { Outages }
import ./views/overview { Overview }
import ./views/paste_dialog { PasteDialog }
import ./views/periods { Periods }
import ./views/plan_form { PlanForm }
import ./views/practice_bar { PracticeBar }
import ./views/steps { Steps }
import ./views/top_bar { TopBar }
import ./views/track { Track }
import ./words

// Nothing on the page throws a rollout away without asking.
claim before handover.replace_rollout(_) { dialog.confirm returned true }
claim before Rollout.start_afresh(_) { dialog.confirm returned true }

table Section | label: Str {
  overview    | "Overview"
  periods     | "Periods"
  outages     | "Outages"
  steps       | "Steps"
  plan        | "Plan"
}

type Which = my_rollout | practice

view Page() {
  var section = Section.overview
  var is_pasting = false

  // The forms come and go, so what's typed in them is kept here, apart for each rollout.
  var typed = Map.of(Which.all, which => (which, nothing_typed(desk.rollout)))
  live shown = if desk.is_practicing { Which.practice } else { Which.my_rollout }

  // This makes the page very tall for a moment after it loads. app.css says why.
  var has_spare_room = true

  task give_up_spare_room {
    await sleep(0s)
    @has_spare_room = false
  }

  task guard_typing {
    run while not @typed[:my_rollout].is_empty()

    await router.ask_before_leaving("Leave without saving what you've typed?")
  }

  <div class="shell" class.spare-room={@has_spare_room}>
    <TopBar/>
    <main class="flow">
      if desk.is_practicing { <PracticeBar/> }
      if desk.is_unreadable {
        <p class="alert danger" role="alert">
          "The rollout that's saved in this browser couldn't be read, so this is a blank one."
        </p>
      }
      <header>
        <hgroup>
          <h1>{desk.rollout.name}</h1>
          <p>"It's {words.moment(desk.now)} in Tallinn."</p>
        </hgroup>
        if not desk.is_practicing { <Handover/> }
        <button
          class="primary"
          on.click={
            desk.check_clock()
            @is_pasting = true
          }
        >
          <Icon name={icons.clipboard_paste}/>"Paste counts"
        </button>
      </header>
      <Track/>
      <Board
        on.mark={
          @typed[@shown].outage.fill_in(value)
          @section = :outages
          Window.focus("outage-reason")
        }
      />
      <tabs.Tabs
        id="sections"
        aria-label="Sections"
        items={Section.all}
        selected={@section}
        on.select={@section = value}
      >
        view label(tab) { {tab.label} }
      </tabs.Tabs>
      // The key keeps a selection from following the person into the other rollout.
      <tabs.Panel id="sections" class="stack" key={desk.is_practicing}>
        match @section {
          :overview => <Overview/>
          :periods => <Periods/>
          :outages => <Outages entry={edit @typed[@shown].outage}/>
          :steps => <Steps/>
          :plan => {}
        }
        // The plan is only hidden, so that its form keeps up with the saved plan.
        <div class="planning" hidden={@section != :plan}>
          <PlanForm entry={edit @typed[@shown].plan}/>
          <Blackouts entry={edit @typed[@shown].blackout}/>
        </div>
      </tabs.Panel>
    </main>
    if @is_pasting {
      <PasteDialog text={edit @typed[@shown].report} on.close={@is_pasting = false}/>
    }
    <dialog.ConfirmDialog/>
    <toasts.ToastList/>
    <tooltips.Tooltips/>
  </div>
}

fn nothing_typed(rollout: Rollout) -> Typing {
  Typing { plan: PlanEntry(Draft(rollout.name, rollout.plan)) }
}
