// A text in which a passage is picked by a drag, by a click on a sentence, or with the arrow keys.
import browser
import icons { Icon }
import ../rules/prose
import ../rules/runs { Run }
import ../rules/span { Span }
import ../rules/words
import ../state/attention { Selection }
import ./selection

data Pick {
  selected: Selection? = none,
  // The browser highlights a dragged passage by itself.
  is_dragged: Bool = false,
  // Where the runs are cut to highlight a pick. A drag leaves them as they were, since redrawing
  // them would move its start.
  cut: Selection? = none,
}

// `content` draws each run of the text, which is cut at the edges of `annotations`. `buttons` says
// what can be done with a picked passage. With `skips_annotations`, a sentence is picked without
// its annotated text. It picks `wanted` whenever there is one.
pub view Reader(
  id: HtmlName,
  label: Str,
  text: Str,
  annotations: [Span],
  skips_annotations: Bool = false,
  wanted: Span? = none,
  heading: view(),
  content: view(Run),
  buttons: view(Span),
  on.pick: Span,
) {
  var picked = Pick {}

  live lines = runs.lines(text, annotations)
  live passage = @picked.selected?.span_in(text)
  live cut = @picked.cut?.span_in(text)

  fn pick(span: Span, by_drag: Bool = false) {
    selected = prose.whole_words(text, span).map(it => Selection { text, span: it })
    @picked = Pick {
      selected,
      is_dragged: by_drag,
      cut: if by_drag { @cut.map(it => Selection { text, span: it }) } else { selected },
    }

    if selected is some(made) { on.pick(made.span) }
  }

  task pick_wanted {
    restart on wanted

    if wanted is some(span) { move_to(span, false) }
  }

  // The browser selects it too, so that it can be copied.
  fn pick_all() {
    selection.take_in(id)
    pick(Span { start: 0, end: text.size }, by_drag: true)
  }

  fn put_down() {
    @picked = Pick {}
    selection.clear()
  }

  fn is_highlighted(run: Run) -> Bool {
    not @picked.is_dragged and @passage is some(span) and span.shared_with(run.span) == run.span
  }

  // What a click on this run picks.
  fn stop_at(run: Run) -> Span? {
    if not skips_annotations { return run.sentence }
    if run.sentence is none or annotations.any(it => it.overlaps(run.span)) { return none }
    prose.without_leading_punctuation(text, run.span)
  }

  fn step(is_forward: Bool, extends: Bool) {
    stops = @lines.flat_map(line => line.runs.filter_map(run => stop_at(run)))
    from = @passage else Span { start: 0, end: 0 }
    found = if is_forward {
      stops.first_where(it => it.start >= from.end)
    } else {
      stops.last_where(it => it.end <= from.start)
    }

    if found is some(next) { move_to(next, extends) }
  }

  fn step_by_word(is_forward: Bool, extends: Bool) {
    from = @passage else Span { start: 0, end: 0 }

    // From a sentence, a step goes to its own first or last word.
    goes_inside = not extends and words.spans(from.of_text(text)).size > 1
    found = if is_forward {
      prose.word_after(text, if goes_inside { from.start } else { from.end })
    } else {
      prose.word_before(text, if goes_inside { from.end } else { from.start })
    }

    if found is some(next) { move_to(next, extends) }
  }

  fn move_to(next: Span, extends: Bool) {
    selection.clear()
    pick(if extends { next.joined(@passage else next) } else { next })
    spans = @lines.flat_map(line => line.runs.map(run => run.span))
    if spans.last_where(it => it.overlaps(next)) is some(run) {
      Window.scroll_into_view("{id}-{run.end}")
    }
  }

  fn follow_selection(container: HTMLElement) {
    document.on_selectionchange(_ => {
      if selection.selected_in(container, @lines) is some(span) { pick(span, by_drag: true) }
    })
  }

  <div class="scrolling">
    <div class="page">
      heading()
      <div
        id={id}
        class="text"
        role="group"
        tabindex="0"
        aria-label={label}
        aria-description="Up and Down select a sentence, Left and Right select a word, Shift adds to it, and Control+A selects everything."
        on.mount={follow_selection(element)}
        on.keydown={
          match event.key {
            "ArrowDown" => step(true, event.shift)
            "ArrowUp" => step(false, event.shift)
            "ArrowRight" => step_by_word(true, event.shift)
            "ArrowLeft" => step_by_word(false, event.shift)
            "a" if event.ctrl or event.meta => pick_all()
            "Escape" => put_down()
            "Enter" if event.target_is_self => Window.focus_match("#{id}-buttons button", 0)
            else => return
          }
          event.prevent_default()
        }
      >
        for line in @lines key line.span.start {
          <p dir="auto">
            for run in line.runs key run.span.start {
              <span
                role="presentation"
                id="{id}-{run.span.end}"
                class.stop={stop_at(run) is not none}
                class.picked={is_highlighted(run)}
                on.click={if not selection.exists() and stop_at(run) is some(span) { pick(span) }}
              >
                if @cut is some(span) and runs.is_cut(run, span) {
                  for part in runs.around(text, run, span) key part.span.start {
                    <span class.picked={is_highlighted(part)}>content(part)</span>
                  }
                } else {
                  content(run)
                }
              </span>
            }
          </p>
        }
      </div>
    </div>
    if @passage is some(span) {
      <div class="pick-bar" class.dragged={@picked.is_dragged} on.keydown.escape={put_down()}>
        <p role="status">{span.of_text(text)}</p>
        <div id="{id}-buttons" class="row" on.click={put_down()}>
          buttons(span)
          <button class="ghost icon cancel" aria-label="Cancel the selection">
            <Icon name={icons.x}/>
          </button>
        </div>
      </div>
    }
  </div>
}
