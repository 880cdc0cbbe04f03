// Reads the browser's own selection as a span of the text that's drawn.
import browser
import ../rules/runs { Line }
import ../rules/span { Span }

// `container` has to hold one <p> for each of the lines, with exactly its text.
pub fn selected_in(container: HTMLElement, lines: [Line]) -> Span? {
  selection = try document.get_selection()
  if selection.is_collapsed or not container.contains(selection.anchor_node) { return none }
  range = selection.get_range_at(0)
  var found: Span? = none
  for i, element in container.query_selector_all("p") {
    if not range.intersects_node(element) { continue }
    part = part_of(range, element, (try lines.get(i)).span)
    found = (found else part).joined(part)
  }

  found
}

fn part_of(range: Range, element: Node, whole: Span) -> Span {
  start = bytes_before(element, range.start_container, range.start_offset) else 0
  end = bytes_before(element, range.end_container, range.end_offset) else (whole.end - whole.start)
  Span { start, end }.shifted(whole.start)
}

// The browser counts in UTF-16 units within a node, so this measures the text itself instead.
fn bytes_before(element: Node, node: Node, offset: Int) -> Size? {
  if not element.contains(node) { return none }
  before = Range()
  before.set_start(element, 0)
  before.set_end(node, offset)
  before.to_string().size
}

pub fn exists() -> Bool { document.get_selection()?.is_collapsed == false }

pub fn clear() {
  if document.get_selection() is some(selection) { selection.remove_all_ranges() }
}

pub fn take_in(id: Str) {
  if document.get_selection() is some(selection)
      and document.get_element_by_id(id) is some(element) {
    selection.select_all_children(element)
  }
}
