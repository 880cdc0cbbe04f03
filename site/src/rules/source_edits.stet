// Keeps each excerpt on its words when a source is edited.
import ./context
import ./occurrences
import ./origins { SourceId }
import ./prose
import ./span { Span }
import ./story { Fact, Link, Source, SourceKind, Story }
import ./text_diff

// Evidence can't be edited away. If the new text lacks a linked excerpt, this changes nothing, and
// returns that excerpt.
pub fn revise_source(
  edit story: Story,
  id: SourceId,
  name: Str,
  kind: SourceKind,
  text: Str,
) -> Text? {
  claim if result is some(lost) {
    identical(story, old story) and any fact in story.facts {
      any link in fact.links { link.source == id and story.excerpt(link) == lost }
    }
  }

  claim if result is some(lost) { not occurrences.has_whole(lost, text) }
  claim if result is none and (old story).source(id) is some(was) {
    story.source(id) == Source { ..was, name, kind, text }
  }

  // Nothing else changes but where the excerpts lie, and each still has its words.
  claim identical(story, Story { ..old story, sources: story.sources, facts: story.facts })
  claim story.sources.size == old story.sources.size and story.facts.size == old story.facts.size
  claim every i, was in old story.sources { was.id == id or story.sources[i] == was }
  claim every i, was in old story.facts { has_same_links(was, story.facts[i]) }
  claim every i, was in old story.facts {
    every j, link in was.links {
      story.cited_words(story.facts[i].links[j]) == (old story).cited_words(link)
    }
  }

  changes = text_diff.edits((try story.source(id)).text, text)
  var facts = copy story.facts
  for i, was in story.facts {
    invariant facts.size == story.facts.size
    invariant every k in i..facts.size { identical(facts[k], story.facts[k]) }
    invariant every k in 0..i { has_same_links(story.facts[k], facts[k]) }
    invariant every k in 0..i {
      every j, link in story.facts[k].links {
        is_moved(story, link, facts[k].links[j].span, id, text)
      }
    }

    edit fact = facts[i]
    for j, link in was.links {
      invariant has_same_links(was, fact)
      invariant every k in j..was.links.size { fact.links[k] == was.links[k] }
      invariant every k in 0..j { is_moved(story, was.links[k], fact.links[k].span, id, text) }

      if link.source != id { continue }
      excerpt = story.excerpt(link)
      fact.links[j].span = occurrences.nearest_whole(
        excerpt,
        text,
        text_diff.span_after(link.span, changes),
      ) else return excerpt
    }
  }

  story.facts = facts
  if edit story.source(id) is some(source) {
    (source.name, source.kind, source.text) = (name, kind, text)
  }

  prove every cited: SourceId {
    story.sources.find_where(it => it.id == cited)
      == (old story).sources.find_where(it => it.id == cited)
  }

  prove every link: Link {
    story.cited_words(link)
      == if link.source == id {
        text.slice(link.span.start, link.span.end)
      } else {
        (old story).cited_words(link)
      }
  }

  none
}

// An excerpt that has other words around it than it had, with the sentences that it's now in.
pub data Reframed { claim_number: Int, sentences: Text }

// The excerpts that keep their words in a source's new text, but may no longer mean the same.
pub fn reframed(story: Story, id: SourceId, text: Str) -> List<Reframed> {
  source = story.source(id) else return []
  var trial = copy story
  if revise_source(edit trial, id, source.name, source.kind, text) is not none { return [] }
  (old_sentences, new_sentences) =
    (prose.verdict_sentences(source.text), prose.verdict_sentences(text))
  var found = List<Reframed>()
  for i, fact in story.facts {
    for j, link in fact.links {
      if link.source != id { continue }
      span = trial.facts[i].links[j].span
      if context.with_sentence_before(link.span, source.text, old_sentences)
          != context.with_sentence_before(span, text, new_sentences) {
        found.push(Reframed {
          claim_number: i + 1,
          sentences: context.own_sentences(span, text, new_sentences),
        })
      }
    }
  }

  found
}

// The two differ only in where their excerpts lie.
pub spec fn has_same_links(was: Fact, fact: Fact) -> Bool {
  identical(fact, Fact { ..was, links: fact.links })
    and fact.links.size == was.links.size
    and every j, link in fact.links { link == Link { ..was.links[j], span: link.span } }
}

// Whether `span` has the link's words, once the source `id` has been given `text`.
spec fn is_moved(story: Story, link: Link, span: Span, id: SourceId, text: Str) -> Bool {
  if link.source == id {
    story.cited_words(link) == text.slice(span.start, span.end)
  } else {
    span == link.span
  }
}
