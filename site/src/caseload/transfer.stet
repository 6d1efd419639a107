// Saving the roofs to files, and bringing them back.
import browser
import icons { Icon }
import uploads
import ../rules/exports { read_backup, write_backup, write_spreadsheet }
import ../rules/merging { additions, mark }
import ../state/notices
import ../state/roofs

pub view TransferButtons() {
  <div class="row end">
    <button
      disabled={roofs.all.is_empty()}
      on.click={download(write_spreadsheet(roofs.all.values()), "csv")}
    >
      <Icon name={icons.sheet}/>"Export findings"
    </button>
    <button
      disabled={roofs.all.is_empty()}
      on.click={download(write_backup(roofs.all.values()), "json")}
    >
      <Icon name={icons.download}/>"Save a backup"
    </button>
    <uploads.FileButton
      accept=".json"
      multiple={false}
      on.files={for file in value { restore(file) }}
    >
      <Icon name={icons.upload}/>"Open a backup"
    </uploads.FileButton>
  </div>
}

fn download(text: Str, extension: Str) {
  Files.download(File([text], "hail-marks-{roofs.today()}.{extension}"))
}

// A backup only adds roofs, so an old one can't overwrite newer work.
action restore(file: File) {
  queue if running

  text = (await Files.read_text(file)) else ""
  found = read_backup(text) else {
    notices.show("That file isn't a Hail Marks backup, or it's damaged.", kind: :error)
    return
  }

  added = additions(roofs.all.values(), found)
  for roof in added.roofs { _ = roofs.add(roof) }
  count = added.roofs.size
  notices.show("{count.with_noun("roof")} added, and {found.size - count} already here.")
  if added.marked > 0 {
    marked = added.marked.with_noun("roof was", "roofs were")
    notices.show("{marked} marked “{mark.trim()}”, for having another's address and claim number.")
  }
}
