// Moves a rollout between browsers as a file, and begins the next one.
import browser
import icons { Icon }
import json
import uploads
import widgets/dialog
import widgets/menus
import widgets/toasts
import ../desk
import ../rules/rollout { Rollout }
import ../rules/tallinn

pub view Handover() {
  <menus.Popover popup_label="File">
    view label() { <Icon name={icons.folder}/>"File" }
    <div class="stack">
      <p class="muted">"This rollout is kept only in this browser. Download it to hand it over."</p>
      <button on.click={download()}>"Download this rollout"</button>
      <uploads.FileButton
        accept=".json"
        multiple={false}
        on.files={for file in value { open_file(file) }}
      >
        "Open a downloaded rollout"
      </uploads.FileButton>
      <button on.click={begin_next()}>"Begin the next rollout"</button>
    </div>
  </menus.Popover>
}

fn download() {
  Files.download(File([json.encode(desk.rollout)], "rollout-{tallinn.date(desk.now)}.json"))
  menus.close_popover()
}

fn decode(text: Str) -> Rollout? {
  found = try json.try_decode<Rollout>(text)
  if found.ledger.periods.any(it => it.span.is_too_long_for_a_period()) { none } else { found }
}

action open_file(file: File) {
  queue if running

  menus.close_popover()
  text = await Files.read_text(file) else ""
  opened = decode(text) else {
    toasts.show("That file isn't a rollout, or it has been damaged.", kind: :error)
    return
  }

  if opened.runs_past(Clock.now()) {
    toasts.show("That rollout has times in the future. Check this computer's clock.", kind: :error)
    return
  }

  detail = "It replaces “{desk.rollout.name}” in this browser."
  if await dialog.confirm("Open “{opened.name}”?", detail: detail, accept: "Replace") {
    replace_rollout(opened)
  }
}

pub fn replace_rollout(opened: Rollout) { desk.change(it => it = copy opened) }

action begin_next() {
  skip if running

  menus.close_popover()
  detail = "The plan, the blackouts and any outage that's still going on are kept. "
    + "The steps, the periods and the other outages are cleared."
  if await dialog.confirm(
    "Begin the next rollout?",
    detail: detail,
    accept: "Clear and begin",
    is_destructive: true,
  ) {
    desk.change(it => it.start_afresh())
  }
}
