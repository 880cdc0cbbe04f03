// The buttons that act on the whole story.
import browser
import icons { Icon }
import uploads
import widgets/dialog
import widgets/toasts
import ../rules/example
import ../rules/story { Story }
import ../rules/story_file
import ../rules/words
import ../state/attention
import ../state/desk
import ./article_form { ArticleForm, Draft }
import ./icon_button { IconButton }

pub view Toolbar() {
  var is_starting = false

  action start(draft: Draft) {
    skip if running

    if await offer(Story(draft.title, draft.text)) { @is_starting = false }
  }

  <div class="toolbar">
    <IconButton label="Undo" disabled={not desk.can_undo} on.click={desk.undo_change()}>
      <Icon name={icons.undo_2}/>
    </IconButton>
    <IconButton label="Redo" disabled={not desk.can_redo} on.click={desk.redo_change()}>
      <Icon name={icons.redo_2}/>
    </IconButton>
    <IconButton label="Save to a file" on.click={save_file()}><Icon name={icons.save}/></IconButton>
    <uploads.FileButton
      class="ghost icon"
      aria-label="Open a saved file"
      data-tip="Open a saved file"
      accept=".json"
      multiple={false}
      on.files={for file in value { open_file(file) }}
    >
      <Icon name={icons.folder_open}/>
    </uploads.FileButton>
    <IconButton label="Load the example" on.click={_ = await offer(example.harbor_story())}>
      <Icon name={icons.book_open}/>
    </IconButton>
    <button class="new primary" aria-label="New article" on.click={@is_starting = true}>
      <Icon name={icons.plus}/><span class="wide-only">"New article"</span>
    </button>
  </div>
  if @is_starting {
    <ArticleForm
      heading="Check a new article"
      accept="Start checking"
      hint="What you paste stays in this browser, and is sent nowhere."
      current={Draft { title: "", text: "" }}
      on.save={start(value)}
      on.close={@is_starting = false}
    />
  }
}

fn save_file() {
  name = (words.keys(desk.story.title) + ["markup"]).join("-")
  Files.download(File([story_file.encode(desk.story)], "{name}.json"))
}

action open_file(file: File) {
  queue if running

  text = await Files.read_text(file)
  match story_file.decode(text else "") {
    some(story) => _ = await offer(story)
    none => toasts.show("That file wasn’t saved by this page, or it’s damaged.", kind: :error)
  }
}

// Puts another story on the desk, after asking if that would push the checker's own work off it.
fn offer(story: Story) -> Bool {
  if not desk.is_untouched_example {
    agreed = await dialog.confirm(
      "Replace “{desk.story.title}”?",
      detail: "The page holds one article at a time. To keep this one, save it to a file first.",
      accept: "Replace it",
      decline: "Keep it",
      is_destructive: true,
    )
    if not agreed { return false }
  }

  desk.change(current => current = story)
  attention.start_over()
  true
}
