// The main screen, where the article, its claims and its sources are side by side.
import extra/panes { Pane, Panes }
import ./article { ArticlePane }
import ./overview { Overview }

const layout = [
  Pane { label: "Article", least: 280 },
  Pane { label: "Claims", size: 440, least: 320 },
]

pub view Workbench() {
  <Panes panes={layout}>
    view pane(index) {
      if index == 0 { <ArticlePane/> } else { <ClaimPane/> }
    }
  </Panes>
}

view ClaimPane() {
  <section class="pane" aria-label="Claims">
    <div class="scrolling"><Overview/></div>
  </section>
}
