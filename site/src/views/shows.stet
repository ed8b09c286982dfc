// Starting another show, and carrying one between devices as a file.
import browser
import icons { Icon }
import uploads
import widgets/dialog
import ../evening
import ../saves { Saved }
import ../screens

// Returns false if the stylist would rather keep the show that's open.
fn switch_to(saved: Saved) -> Bool {
  has_work =
    not evening.is_sample and evening.current.show.looks.size + evening.current.show.models.size > 0
  if has_work {
    detail = "Its measurements and verdicts will go, unless you've saved them to a file."
    if not await dialog.confirm(
      "Replace this show?",
      detail: detail,
      accept: "Replace",
      is_destructive: true,
    ) {
      return false
    }
  }

  evening.replace_with(saved)
  screens.open(:room)
  true
}

fn download_unreadable(text: Str) { Files.download(File([text], "unreadable-fittings.json")) }

pub view ShowsDialog(on.close) {
  var problem: Text? = none
  var unreadable = evening.unreadable_texts()

  action start(saved: Saved) {
    skip if running

    if await switch_to(saved) { await on.close() }
  }

  action open_file(file: File) {
    skip if running

    text = await Files.read_text(file) else ""
    if Saved.read_file(text) is some(saved) {
      start(saved)
    } else {
      @problem = "That file isn't a show that was saved here."
    }
  }

  <dialog.Dialog aria-label="Shows" on.close={on.close()}>
    <div class="stack choices">
      <h2>"Save, open or start over"</h2>
      <p>
        "This browser keeps your show as you work. To take it to another device, save it to a file."
      </p>
      <button on.click={Files.download(File([evening.as_file()], "fittings.json"))}>
        <Icon name={icons.download}/>"Save to a file"
      </button>
      for index, text in @unreadable key index {
        <button on.click={download_unreadable(text)}>
          <Icon name={icons.download}/>
          if @unreadable.size == 1 {
            "Download the unreadable show"
          } else {
            "Download unreadable show {index + 1}"
          }
        </button>
      }
      <uploads.FileButton
        accept=".json"
        multiple={false}
        on.files={for file in value { open_file(file) }}
      >
        <Icon name={icons.folder_open}/>"Open a file"
      </uploads.FileButton>
      if @problem is some(message) { <p class="danger" role="alert">{message}</p> }
      <button on.click={start(Saved.empty())}>
        <Icon name={icons.plus}/>"Start an empty show"
      </button>
      <button on.click={start(Saved.sample())}><Icon name={icons.shirt}/>"Open the sample"</button>
      <button class="ghost" on.click={on.close()}>"Close"</button>
    </div>
  </dialog.Dialog>
}

pub view Welcome() {
  if evening.is_unreadable {
    <p class="alert danger">
      "The show that this browser had saved can't be read, so this is the sample. "
      <button
        class="link"
        on.click={if evening.unreadable_texts().last() is some(text) { download_unreadable(text) }}
      >
        "Download the unreadable show"
      </button>
    </p>
  }
  if evening.is_sample {
    <p class="muted screen-only">
      "It's the night before a sample show. Answer each fitting, and watch the lineup fill with color. "
      <button class="link" on.click={_ = await switch_to(Saved.empty())}>
        "Start your own show"
      </button>
    </p>
  }
}
