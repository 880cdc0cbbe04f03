// Where the whole article comes from.
import extra/data_table
import ../rules/reliance
import ../rules/verdict { Finding }
import ../rules/wording
import ../state/attention
import ../state/desk
import ./family_tree { Families }

pub view OriginsScreen() {
  live overstated = reliance.overstated(desk.findings)

  <div class="sheet">
    <header>
      <p class="eyebrow">"Origins"</p>
      <h2>"Fewer confirmations than there seem to be"</h2>
      <p class="muted">
        if @overstated.is_empty() {
          "No claim has more sources than origins, going by what you’ve recorded so far."
        } else {
          "These claims have more sources than origins. An arrow runs from a source to the one that it repeats."
        }
      </p>
    </header>
    <div class="gallery">
      for finding in @overstated key finding.number { <Overstated finding={finding}/> }
    </div>
    <h3>"What rests on each source"</h3>
    <RelianceTable/>
  </div>
}

view Overstated(finding: Finding) {
  <article class="slip">
    <div class="row">
      <button class="link" on.click={attention.open_fact(finding.fact.id)}>
        "Claim {finding.number}"
      </button>
      <span class="badge end tone-{finding.verdict.name}">{finding.verdict.label}</span>
    </div>
    <p class="wording">{finding.fact.span.of_text(desk.story.text)}</p>
    <Families fact={finding.fact}/>
    <strong>{wording.tally(finding)}</strong>
  </article>
}

view RelianceTable() {
  live columns = [
    data_table.column("name", "Source", cell_class: "wrap"),
    data_table.column("supports", "Claims supported", numeric: true),
    data_table.column("origin_of", "Origin of", numeric: true),
    data_table.column("only_origin_of", "Only origin of", numeric: true),
    data_table.column("contradicts", "Contradicts", numeric: true),
  ]
  live rows = reliance.on_each_source(desk.story, desk.findings)
  live table = data_table.table(
    @rows,
    row => "{Int(row.id)}",
    @columns,
    default_sort: "-origin_of",
    is_paged: false,
  )

  <data_table.Table
    table={@table}
    label="What rests on each source"
    empty="There are no sources yet."
  >
    view cell(row, field) {
      match field {
        "name" => <button class="link" on.click={attention.open_source(row.id)}>{row.name}</button>
        else => "{@table.cell_text(row, field)}"
      }
    }
  </data_table.Table>
}
