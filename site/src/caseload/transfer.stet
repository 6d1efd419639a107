// Saving the roofs to files, and bringing them back.
import browser
import icons { Icon }
import uploads
import widgets/toasts
import ../rules/exports { read_backup, write_backup, write_spreadsheet }
import ../state/roofs

pub view TransferButtons() {
  <div class="row end">
    <button
      disabled={roofs.all.is_empty()}
      on.click={download(write_spreadsheet(roofs.all.values()), "csv")}
    >
      <Icon name={icons.sheet}/>"Export findings"
    </button>
    <button
      disabled={roofs.all.is_empty()}
      on.click={download(write_backup(roofs.all.values()), "json")}
    >
      <Icon name={icons.download}/>"Save a backup"
    </button>
    <uploads.FileButton
      accept=".json"
      multiple={false}
      on.files={for file in value { restore(file) }}
    >
      <Icon name={icons.upload}/>"Open a backup"
    </uploads.FileButton>
  </div>
}

fn download(text: Str, extension: Str) {
  Files.download(File([text], "hail-marks-{roofs.today()}.{extension}"))
}

// A backup only adds roofs, so an old one can't overwrite newer work.
action restore(file: File) {
  queue if running

  text = (await Files.read_text(file)) else ""
  found = read_backup(text) else {
    toasts.show("That file isn't a Hail Marks backup, or it's damaged.", kind: :error)
    return
  }

  here = roofs.all.values()
  missing = found.filter(roof => not here.has(roof))
  for roof in missing { _ = roofs.add(roof) }
  toasts.show(
    "{missing.size.with_noun("roof")} added, and {found.size - missing.size} already here."
  )
}
