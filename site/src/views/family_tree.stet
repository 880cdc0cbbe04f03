// Draws a family with its origin at the bottom, and an arrow from each source to the one it
// repeats.
import ../rules/family { Branch, Family }
import ../rules/origins { SourceId }
import ../rules/story { Fact }
import ../state/attention
import ../state/desk

pub view Families(fact: Fact) {
  live cited = fact.supporters()
  live trees = family.families(desk.story.repeats(fact.provenances), @cited)

  <div class="trees">
    for tree in @trees key tree.members[0] { <FamilyTree tree={tree} cited={@cited}/> }
  </div>
}

// A source that isn't among `cited` is only on another's trail, and has a broken outline.
view FamilyTree(tree: Family, cited: [SourceId]) {
  <div class="family">
    match tree.root {
      :origin(source) => <div class="root origin">
        <small>"Origin"</small>
        <Member source={source} cited={cited}/>
      </div>
      :circle(sources) => <div class="root circle">
        <small>"No origin: these repeat each other"</small>
        for i, source in sources key source {
          if i > 0 { <span aria-hidden="true">"↻"</span> }
          <Member source={source} cited={cited}/>
        }
      </div>
    }
    <Repeaters branches={tree.repeaters} cited={cited}/>
  </div>
}

view Repeaters(branches: [Branch], cited: [SourceId]) {
  if not branches.is_empty() {
    <ul aria-label="Repeated by">
      for branch in branches {
        <li>
          <Member source={branch.source} cited={cited}/>
          <Repeaters branches={branch.repeaters} cited={cited}/>
        </li>
      }
    </ul>
  }
}

view Member(source: SourceId, cited: [SourceId]) {
  <button
    class="plain member"
    class.uncited={not cited.has(source)}
    on.click={attention.open_source(source)}
  >
    {desk.story.name_of(source)}
  </button>
}
