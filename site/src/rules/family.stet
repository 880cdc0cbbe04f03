// Arranges sources in trees, by who repeats whom, so that they can be drawn.
import ./origins { Repeats, SourceId }

pub data Branch { key source: SourceId, repeaters: List<Branch> }

pub type Root = origin(SourceId) | circle(List<SourceId>)

// `members` has every source in the tree, including those at its root.
pub data Family { root: Root, repeaters: List<Branch>, members: List<SourceId> }

// The families of these sources, with any others that their trails pass through.
pub fn families(repeats: Repeats, sources: [SourceId]) -> List<Family> {
  var groups = Map<Root, List<SourceId>>()
  for source in sources {
    trail = origins.trail(repeats, source)
    edit members = groups.get_or_insert(root_of(repeats, trail), [])
    for member in trail {
      if not members.has(member) { members.push(member) }
    }
  }

  groups.map((root, members) => {
    Family { root, repeaters: branches(repeats, members, root.sources()), members }
  })
}

pub fn Root.sources(self) -> List<SourceId> {
  match self {
    :origin(source) => [source]
    :circle(sources) => sources
  }
}

fn root_of(repeats: Repeats, trail: [SourceId]) -> Root {
  last = trail[trail.size - 1]
  rejoined = repeats.get(last) else return :origin(last)
  start = trail.find(rejoined) else panic("a trail only stops early at a circle")
  :circle(trail[start..].sorted_by(id => Int(id)))
}

fn branches(repeats: Repeats, members: [SourceId], parents: [SourceId]) -> List<Branch> {
  children =
    members.filter(id => not parents.has(id) and parents.any(parent => repeats.get(id) == parent))
  children.map(source => Branch { source, repeaters: branches(repeats, members, [source]) })
}
