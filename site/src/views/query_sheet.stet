// The query sheet, to read, print, copy or download.
import browser
import icons { Icon }
import widgets/toasts
import ../rules/sheet { Entry }
import ../state/attention
import ../state/desk
import ./status_line { StatusLine }

pub view QuerySheet() {
  live entries = sheet.entries(desk.story)

  <div class="sheet">
    <header>
      <p class="eyebrow">"Query sheet"</p>
      <h2>{desk.story.title}</h2>
      <StatusLine/>
      <p class="muted summary">{sheet.summary(@entries)}</p>
      <div class="row screen-only">
        <button class="primary" on.click={copy_sheet()}>
          <Icon name={icons.clipboard}/>"Copy as text"
        </button>
        <button on.click={Window.print()}><Icon name={icons.printer}/>"Print"</button>
        <button on.click={Files.download(File([sheet.as_text(desk.story)], "query-sheet.txt"))}>
          <Icon name={icons.download}/>"Download"
        </button>
      </div>
    </header>
    for entry in @entries { <Query entry={entry}/> }
    for section in sheet.sections(desk.story.text, desk.stretches) {
      <section class="remainder">
        <h3>{section.heading}</h3>
        <ul>
          for i, line in section.lines key i { <li>{line}</li> }
        </ul>
      </section>
    }
  </div>
}

action copy_sheet() {
  skip if running

  if await Clipboard.write(sheet.as_text(desk.story)) {
    toasts.show("The query sheet is ready to paste.", kind: :success)
  } else {
    toasts.show("This browser wouldn’t copy it. Download it instead.", kind: :error)
  }
}

view Query(entry: Entry) {
  <article class="query tone-{entry.verdict.name}">
    <h3>
      <button class="link" on.click={attention.open_fact(desk.story.facts[entry.number - 1].id)}>
        "Claim {entry.number}"
      </button>
      <span class="badge tone-{entry.verdict.name}">{entry.verdict.label}</span>
    </h3>
    <div>
      <blockquote>{entry.wording}</blockquote>
      <ul>
        for i, remark in entry.remarks key i { <li>{remark}</li> }
        if not entry.note.is_empty() { <li><strong>"Checker’s note: "</strong>{entry.note}</li> }
      </ul>
      if entry.verdict != :cleared { <p class="reply eyebrow">"Writer’s reply"</p> }
    </div>
  </article>
}
