// The half-checked story that a first visit opens on. Its town and its people are made up.
import ./asides
import ./markup
import ./origins { SourceId }
import ./outline { Outline }
import ./span { Span }
import ./story { FactId, LinkId, Stance, Story }

const article = """
  Ten years ago, nobody swam in Tern Harbor. The cannery at its mouth closed in 2009, and left behind a seabed that divers compared to black custard.

  Then came the oysters. Volunteers have planted four million of them since 2021, on reefs built from restaurant shells. The results are hard to argue with. Nitrogen in the harbor has fallen by 40 percent.

  “I can see my own anchor … for the first time in thirty years,” says Ines Okafor, the harbormaster. Paul Lindqvist, a marine biologist, goes further. “The harbor is completely safe for swimming,” he told me.

  The town beach was not closed once last summer. Seahorses have returned to the eelgrass off the north pier. And the whole effort has cost $1.2 million, or about as much as a mile of new sewer.
  """

const release_text = """
  Oysters are bringing Tern Harbor back to life, the Harbor Trust announced today.

  Since 2021, some four million oysters have been placed on six reefs by local volunteers. The Trust estimates that nitrogen in the harbor has fallen by 40 percent.

  The project has cost $1.2 million to date. A seventh reef is planned for the spring.
  """

const courier_text = """
  Nitrogen in the harbor is down 40 percent, thanks to an army of oysters.

  The $1.2 million effort is the first good news for the waterfront since the cannery closed in 2010.
  """

const radio_text = """
  HOST: Some four million oysters have been placed on six reefs by local volunteers. They have cut the harbor’s nitrogen by 40 percent.

  HOST: And according to the Harbor Watch blog, seahorses are back in the eelgrass.
  """

const mayor_text = """
  Q: When did the trouble start?

  A: The cannery closed in 2009. I worked the last shift myself.

  Q: Is the water really better?

  A: Nitrogen has fallen 40 percent. It was on the front page of the Courier.
  """

const okafor_text = """
  Q: What has changed?

  A: Come and look over the side. I can see my own anchor, right down there, for the first time in thirty years.

  Q: And the beach?

  A: I don’t remember the beach being closed last summer.
  """

const lindqvist_text = """
  Q: Would you let your children in the water?

  A: Most days, yes. The harbor is generally safe for swimming, except after heavy rain.

  Q: Have you measured the nitrogen?

  A: Not myself. I’d like to see the Trust’s samples.
  """

const county_text = """
  March 2009: Tern Cannery closed, and its discharge permit was withdrawn.

  August 14 to 16, last summer: The town beach was closed after a storm, for high bacteria.

  Grant audit: The Harbor Trust has spent $1.2 million in all. Hatchery invoices cover 4.1 million oysters since 2021.
  """

const blog_text =
  "Wonderful news, as heard on Coast Radio. Seahorses have returned to the north pier!"

pub fn harbor_story() -> Story {
  var story = Story("The Oysters That Cleaned a Harbor", article)
  release = markup.add_source(edit story, "Harbor Trust press release", :document, release_text)
  courier = markup.add_source(edit story, "Tern Courier", :news, courier_text)
  radio = markup.add_source(edit story, "Coast Radio", :news, radio_text)
  mayor = markup.add_source(edit story, "Mayor Dunn", :interview, mayor_text)
  okafor = markup.add_source(edit story, "Ines Okafor", :interview, okafor_text)
  lindqvist = markup.add_source(edit story, "Paul Lindqvist", :interview, lindqvist_text)
  county = markup.add_source(edit story, "County records", :document, county_text)
  blog = markup.add_source(edit story, "Harbor Watch blog", :news, blog_text)
  markup.set_provenance(edit story, courier, :repeats(release))
  markup.set_provenance(edit story, blog, :repeats(radio))

  cannery = mark(edit story, "The cannery at its mouth closed in 2009")
  cite(edit story, cannery, mayor, "The cannery closed in 2009. I worked the last shift myself.")
  cite(edit story, cannery, county, "March 2009: Tern Cannery closed")
  wrong_year =
    cite(edit story, cannery, courier, "the cannery closed in 2010", stance: :contradicts)
  markup.answer(edit story, wrong_year, "The Courier has the year wrong. The permit ended in 2009.")

  oysters = mark(edit story, "Volunteers have planted four million of them since 2021")
  planting = "four million oysters have been placed on six reefs by local volunteers"
  cite(edit story, oysters, release, "Since 2021, some {planting}.")
  cite(edit story, oysters, radio, "Some {planting}.")
  cite(edit story, oysters, county, "Hatchery invoices cover 4.1 million oysters since 2021.")

  nitrogen = mark(edit story, "Nitrogen in the harbor has fallen by 40 percent.")
  cite(edit story, nitrogen, mayor, "Nitrogen has fallen 40 percent.")
  cite(edit story, nitrogen, courier, "Nitrogen in the harbor is down 40 percent")
  cite(edit story, nitrogen, radio, "They have cut the harbor’s nitrogen by 40 percent.")
  cite(edit story, nitrogen, release, "nitrogen in the harbor has fallen by 40 percent")
  markup.override_provenance(edit story, nitrogen, mayor, :repeats(courier))
  markup.override_provenance(edit story, nitrogen, radio, :repeats(release))

  anchor = mark(edit story, "“I can see my own anchor … for the first time in thirty years,”")
  cite(
    edit story,
    anchor,
    okafor,
    "I can see my own anchor, right down there, for the first time in thirty years.",
  )
  markup.set_one_origin_enough(edit story, anchor, true)

  swimming = mark(edit story, "“The harbor is completely safe for swimming,”")
  cite(
    edit story,
    swimming,
    lindqvist,
    "The harbor is generally safe for swimming, except after heavy rain.",
  )
  markup.set_one_origin_enough(edit story, swimming, true)

  beach = mark(edit story, "The town beach was not closed once last summer.")
  cite(edit story, beach, okafor, "I don’t remember the beach being closed last summer.")
  cite(
    edit story,
    beach,
    county,
    "August 14 to 16, last summer: The town beach was closed after a storm",
    stance: :contradicts,
  )

  seahorses = mark(edit story, "Seahorses have returned to the eelgrass off the north pier.")
  cite(edit story, seahorses, radio, "according to the Harbor Watch blog, seahorses are back")
  cite(edit story, seahorses, blog, blog_text)
  markup.override_provenance(edit story, seahorses, radio, :repeats(blog))
  markup.set_note(edit story, seahorses, "Has anyone actually seen one?")

  outline = Outline(article)
  for wording in [
    "Then came the oysters.",
    "The results are hard to argue with.",
    "goes further.",
  ] {
    _ = asides.set_aside(edit story, outline, place_of(wording, article), "")
  }

  story
}

fn mark(edit story: Story, wording: Str) -> FactId {
  span = place_of(wording, story.text)
  markup.underline(edit story, span) else panic("the example's underlines overlap")
}

fn cite(
  edit story: Story,
  fact: FactId,
  source: SourceId,
  excerpt: Str,
  stance: Stance = :supports,
) -> ignorable LinkId {
  span = place_of(excerpt, story.source(source)?.text else "")
  markup.link(edit story, fact, source, span, stance) else panic("the example repeats a link")
}

fn place_of(part: Str, text: Str) -> Span {
  start = text.find_bytes(part) else panic("the example's text doesn't have this part")
  Span { start, end: start + part.size }
}
