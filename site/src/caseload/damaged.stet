// The warning about records that can't be read as roofs, and what can be done with them.
import icons { Icon }
import widgets/dialog
import ../state/notices
import ../state/roofs

pub view DamagedWarning() {
  <div class="row">
    <p class="alert warning">"{roofs.damaged.size.with_noun("saved roof")} couldn't be read."</p>
    <button on.click={save()}><Icon name={icons.download}/>"Save damaged records"</button>
    <button on.click={delete()}><Icon name={icons.trash_2}/>"Delete damaged records"</button>
  </div>
}

// A record may not be JSON, or even text, so its bytes go in as they are.
action save() {
  skip if running

  var contents = List<u8>()
  for id in copy roofs.damaged {
    stored = (await roofs.stored_bytes(id)) else {
      notices.show(
        "The browser couldn't give the damaged records, so none were saved.",
        kind: :error,
      )
      return
    }

    contents.extend(concat(["Record {id}, {stored.size.with_noun("byte")}:\n", stored, "\n\n"]))
  }

  Files.download(Files.from_bytes("hail-marks-damaged-{roofs.today()}.txt", "text/plain", contents))
}

action delete() {
  skip if running

  asked_about = copy roofs.damaged
  if await dialog.confirm(
    "Delete {asked_about.size.with_noun("damaged record")}?",
    detail: "The roofs in your list stay as they are. This can't be undone.",
    accept: "Delete",
    is_destructive: true,
  ) {
    // Another tab may have saved a readable roof over one of them meanwhile.
    for id in asked_about.filter(id => roofs.damaged.has(id)) { roofs.remove(id) }
  }
}
