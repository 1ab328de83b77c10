// Uploading a spreadsheet of figures: its faults, or else a preview to confirm.
import calls { CallError, Seen }
import icons { Icon }
import messages
import uploads
import widgets/dialog
import /share/upload_limits { most_bytes }
import /src/figure_uploads { Preview }
import ./upload_changes { UploadChanges }
import ./upload_faults { UploadFaults }

// The bytes are kept, since the file on the device may be edited before it's confirmed.
data Chosen { name: Text, bytes: List<u8>, preview: Preview }

// The dialog stays if someone else locks the grades, so that it can say why nothing was saved.
pub view FigureUpload(year: Int, may_edit: Bool) {
  var chosen: Chosen? = none
  var refusal: Text? = none

  fn choose(file: File) {
    // One byte too many is enough for the server to refuse it.
    bytes = await Files.read_bytes(Files.slice(file, 0, most_bytes + 1))
      else fail calls.invalid(say(:unreadable))
    await show_preview(Files.name(file), bytes)
  }

  fn show_preview(name: Text, bytes: List<u8>) {
    preview = await Server.figure_uploads.preview(year, bytes)
    (@chosen, @refusal) = (Chosen { name, bytes, preview }, none)
  }

  fn confirm(upload: Chosen) {
    // allow(unchecked-edit): no refresh changes a preview, so this is what they read.
    await Server.figure_uploads.confirm(
      year,
      upload.bytes,
      Seen.of(upload.preview),
    ) catch CallError(e) {
      @refusal = e.message
      return
    }

    @chosen = none
  }

  if may_edit {
    <uploads.FileButton
      accept=".csv,text/csv"
      multiple={false}
      on.files={if value.first() is some(file) { await choose(file) }}
    >
      <Icon name={icons.upload}/>{say(:upload)}
    </uploads.FileButton>
  }
  if @chosen is some(upload) {
    <dialog.Dialog class="upload" aria-label={say(:title(upload.name))} on.close={@chosen = none}>
      <h2>{say(:title(upload.name))}</h2>
      match upload.preview {
        :refused(faults) => <UploadFaults faults={faults}/>
        :ready(before, after) => <UploadChanges before={before} after={after}/>
      }
      if @refusal is some(why) { <p class="alert danger" role="alert">{why}</p> }
      <footer>
        if upload.preview is :ready(before, after) and before != after {
          <button on.click={@chosen = none}>{say(:cancel)}</button>
          if @refusal is none {
            <button class="primary" on.click={await confirm(upload)}>{say(:confirm)}</button>
          } else {
            <button class="primary" on.click={await show_preview(upload.name, upload.bytes)}>
              {say(:again)}
            </button>
          }
        } else {
          <button on.click={@chosen = none}>{say(:close)}</button>
        }
      </footer>
    </dialog.Dialog>
  }
}

table Say           | text: Literal? {
  upload            | `Upload figures`
  unreadable        | `That file couldn't be read. Choose it again.`
  title(file: Text) | `Preview of {file}`
  confirm           | `Confirm and save`
  again             | `Preview again`
  cancel            | `Cancel`
  close             | `Close`
}

Say is translated
