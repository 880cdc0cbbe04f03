import ./example
import ./origins { SourceId }
import ./prose
import ./revision
import ./sheet
import ./source_edits
import ./span { Span }
import ./story { Aside, FactId, LinkId, Scope, Stance }

fn is_refused(damage: fn(edit Story)) -> Bool {
  var story = example.harbor_story()
  damage(edit story)
  decode(encode(story)) is none
}

test "a damaged story is refused" {
  expect decode("Dear editor") is none
  expect is_refused(story => story.text = "Too short")
  expect is_refused(story => story.sources[0].text = "")
  expect is_refused(story => story.sources[0].provenance = :repeats(SourceId(99)))
  expect is_refused(story => story.facts[0].provenances[SourceId(99)] = :firsthand)
  expect is_refused(story => story.facts[1].span = story.facts[0].span)
  expect is_refused(story => story.facts[1].id = story.facts[0].id)
  expect is_refused(story => story.next_id = 3)
  expect is_refused(story => story.asides.push(Aside { span: Span { start: 0, end: 9999 } }))
}

type Id = Int where 1 <= it <= 36
type Who = Int where 1 <= it <= 9

// The ids often name nothing, as they would after another tab's change.
type Step =
  | underline(u8)
  | redraw(Id, u8, u8)
  | remove_fact(Id)
  | set_scope(Id, Scope)
  | link(Id, Who, Stance)
  | unlink(Id)
  | repeat(Who, Who)
  | repeat_once(Id, Who, Who)
  | remove_source(Who)
  | cut_source(Who, u8)
  | cut_article(u8)

fn apply(edit story: Story, step: Step) {
  match step {
    :underline(at) => if prose.click_sentences(story.text).get(at % 12) is some(span) {
      _ = markup.underline(edit story, span)
    }
    :redraw(id, start, size) =>
      markup.redraw(edit story, FactId(id), Span { start: 0, end: size }.shifted(start))
    :remove_fact(id) => markup.remove_fact(edit story, FactId(id))
    :set_scope(id, scope) => markup.set_scope(edit story, FactId(id), scope)
    :link(id, who, stance) =>
      _ = markup.link(edit story, FactId(id), SourceId(who), Span { start: 0, end: 9 }, stance)
    :unlink(id) => markup.unlink(edit story, LinkId(id))
    :repeat(who, whom) => markup.set_provenance(edit story, SourceId(who), :repeats(SourceId(whom)))
    :repeat_once(id, who, whom) =>
      markup.override_provenance(edit story, FactId(id), SourceId(who), :repeats(SourceId(whom)))
    :remove_source(who) => _ = markup.remove_source(edit story, SourceId(who))
    :cut_source(who, size) => {
      text = "é {(story.source(SourceId(who))?.text else "").first_bytes(size)}"
      _ = source_edits.revise_source(edit story, SourceId(who), "Cut", :notes, text)
    }
    :cut_article(size) => {
      text = "{story.text.first_bytes(size)}{story.text.last_bytes(400)}"
      revision.revise_article(edit story, "Cut", text)
    }
  }
}

test "whatever a checker does, her story reads back and has a sheet" (steps: List<Step>) {
  var story = example.harbor_story()
  for step in steps { apply(edit story, step) }
  expect decode(encode(story)) == story
  expect sheet.entries(story).size == story.facts.size
}

// This is written out as it was saved before a claim had a choice of what to compare.
const older_story = [
  `{"title":"Rain","text":"It fell.","sources":[{"id":1,"name":"Ann","kind":"interview",`,
  `"text":"It fell.","provenance":"firsthand"},{"id":2,"name":"Bo","kind":"news",`,
  `"text":"It stands.","provenance":{"repeats":1}}],"facts":[{"id":3,"span":{"start":0,"end":8},`,
  `"links":[{"id":4,"source":2,"span":{"start":0,"end":10},"stance":"contradicts","answer":"?"}],`,
  `"provenances":[[2,"firsthand"]],"is_one_origin_enough":true,"note":"When?",`,
  `"earlier_wording":"It sank."}],"next_id":5}`,
].join("")

test "an older story opens with nothing lost" {
  story = decode(older_story) else panic("it's sound")
  expect encode(story).replace(`"scope":"whole_quotation",`, "").replace(`"asides":[],`, "")
    == older_story
  expect story.asides.is_empty()
  expect sheet.entries(story)[0].verdict == :contradicted
}
