// The menu for the sketchbook as a whole.
import browser
import icons { Icon }
import json
import uploads
import widgets/dialog
import widgets/menus
import widgets/toasts
import ../rules/samples
import ../rules/sketchbook { Sketchbook }
import ../state/saving
import ../state/studio

pub view BookMenu() {
  <menus.Popover class="ghost" aria-label="Sketchbook" popup_label="Sketchbook">
    view label() {
      <Icon name={icons.notebook_pen}/>
      <span class="wide-only">"Sketchbook"</span>
    }
    <div class="book-menu">
      <p class="muted">"Your work is saved in this browser as you go."</p>
      <button class="ghost" on.click={download()}>
        <Icon name={icons.download}/>"Save a copy to a file"
      </button>
      if saving.has_unreadable_text { <UnreadableButton class="ghost"/> }
      <uploads.FileButton
        class="ghost"
        accept=".json"
        multiple={false}
        on.files={for file in value { open_file(file) }}
      >
        <Icon name={icons.folder_open}/>"Open a file"
      </uploads.FileButton>
      <button class="ghost" on.click={switch_to(samples.blank(), "a blank sketchbook")}>
        <Icon name={icons.file}/>"Start a blank sketchbook"
      </button>
      <button class="ghost" on.click={switch_to(samples.example(), "the example")}>
        <Icon name={icons.sparkles}/>"Open the example"
      </button>
    </div>
  </menus.Popover>
}

fn download() {
  menus.close_popover()
  Files.download(File([json.encode(studio.book)], "sketchbook.json"))
}

pub view UnreadableButton(...button) {
  <button on.click={download_unreadable()} ...>
    <Icon name={icons.download}/>"Download the unreadable sketchbook"
  </button>
}

fn download_unreadable() {
  menus.close_popover()
  if saving.unreadable_text() is some(text) {
    Files.download(File([text], "unreadable-sketchbook.json"))
  } else {
    toasts.show("This browser no longer has an unreadable sketchbook.")
  }
}

action open_file(file: File) {
  queue if running

  text = (await Files.read_text(file)) else ""
  if json.try_decode<Sketchbook>(text) is some(book) {
    switch_to(book, Files.name(file))
  } else {
    toasts.show("{Files.name(file)} isn't a sketchbook that this page can open.", kind: :error)
  }
}

// Undo doesn't outlast a reload, so this asks first.
action switch_to(book: Sketchbook, name: Text) {
  queue if running

  menus.close_popover()
  is_sure = await dialog.confirm(
    "Replace your sketchbook with {name}?",
    detail: "To keep the poses and clips that you have now, save a copy to a file first.",
    accept: "Replace",
    is_destructive: true,
  )
  if is_sure { studio.replace_book(book) }
}
