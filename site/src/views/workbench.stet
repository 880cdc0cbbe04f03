// The main screen, which has the article, its claims and its sources.
import extra/panes { Pane, Panes }
import widgets/tabs
import ../state/attention { Part }
import ../state/desk
import ./article { ArticlePane }
import ./article_form { ReviseArticle }
import ./claim_panel { ClaimPanel }
import ./overview { Overview }
import ./reason_form { ReasonForm }
import ./source_form { SourceForm }
import ./sources { SourcePane }

const layout = [
  Pane { label: "Article", least: 240 },
  Pane { label: "Claims", size: 440, least: 320 },
  Pane { label: "Sources", size: 360, least: 280 },
]

const least_width_for_panes = 1080

pub view Workbench() {
  var width = Window.size().0

  task follow_width {
    loop {
      await Window.wait_for(["resize"])
      @width = Window.size().0
    }
  }

  if @width >= least_width_for_panes {
    <Panes panes={layout}>
      view pane(index) { <PartView part={Part.all[index]}/> }
    </Panes>
  } else {
    <div class="pane">
      <tabs.Panel id="parts" class="part"><PartView part={attention.part}/></tabs.Panel>
      <tabs.Tabs
        id="parts"
        class="switcher"
        aria-label="Panes"
        items={Part.all}
        selected={attention.part}
        on.select={attention.show_part(value)}
      >
        view label(part) { {part.label} }
      </tabs.Tabs>
    </div>
  }

  // The forms are out here so that turning a tablet doesn't empty them.
  if attention.form is some(form) {
    match form {
      :article => <ReviseArticle on.close={attention.close_form()}/>
      :reason(selection) => <ReasonForm selection={selection} on.close={attention.close_form()}/>
      :new_source => <SourceForm on.close={attention.close_form()}/>
      :source(id) => <SourceForm
        key={id}
        source={desk.story.source(id)}
        on.close={attention.close_form()}
      />
    }
  }
}

view PartView(part: Part) {
  match part {
    :article => <ArticlePane/>
    :claims => <section class="pane" aria-label="Claims" tabindex="-1">
      if attention.finding is some(finding) { <ClaimPanel finding={finding}/> } else { <Overview/> }
    </section>
    :sources => <SourcePane/>
  }
}
