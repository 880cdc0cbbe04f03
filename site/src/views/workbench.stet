// The main screen, where the article, its claims and its sources are side by side.
import extra/panes { Pane, Panes }
import ./article { ArticlePane }
import ../state/attention
import ./claim_panel { ClaimPanel }
import ./overview { Overview }
import ./sources { SourcePane }

const layout = [
  Pane { label: "Article", least: 280 },
  Pane { label: "Claims", size: 440, least: 320 },
  Pane { label: "Sources", size: 360, least: 280 },
]

pub view Workbench() {
  <Panes panes={layout}>
    view pane(index) {
      match index {
        0 => <ArticlePane/>
        1 => <ClaimPane/>
        else => <SourcePane/>
      }
    }
  </Panes>
}

view ClaimPane() {
  <section class="pane" aria-label="Claims" tabindex="-1">
    if attention.finding is some(finding) { <ClaimPanel finding={finding}/> } else { <Overview/> }
  </section>
}
