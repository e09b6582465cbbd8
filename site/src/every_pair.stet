// The share that each two in the group would dispute, and who's closest and furthest.
import fields
import extra/data_table { Query }
import ./crate
import ./on_show
import ./pairs { Pair }
import ./person { Duo, Person }

table End  | title: Str {
  closest  | "Closest"
  furthest | "Furthest"
}

data Row { title: Text, count: Int, first: Size, second: Size }
Row is fields.Fields

// `on.open` gives the id of the button that was pressed.
pub view EveryPair(people: List<Person>, on.open: Text) {
  var sort = ""
  live stock = crate.stock()
  live lines = people.map(person => person.line)
  live counted = pairs.count_all(@stock, @lines)
  live rows = @counted.map(pair => row_of(pair, people))
  live columns = [
    data_table.column("title", "Pair", cell_class: "wrap"),
    data_table.column("count", "In dispute"),
  ]

  // All of the pairs are on one page.
  live table = data_table.table(
    @rows,
    row => "{row.first}-{row.second}",
    @columns,
    Query { sort: @sort, page_size: @rows.size },
    on.query: @sort = value.sort,
  )

  fn open(row: Row, id: Text) {
    on_show.choose(:pair(people[row.first].who(), people[row.second].who()))
    on.open(id)
  }

  <section class="part every-pair">
    <h2>"Every pair"</h2>
    <p class="muted">"Press a pair to open their crate and their map."</p>
    if pairs.extremes(@counted) is some(found) {
      <dl class="extremes">
        for end in End.all {
          tied = if end == :closest { found.closest } else { found.furthest }
          <div class={end.name}>
            <dt>"{end.title}, at {crate.share(tied[0].count, @stock.size)}"</dt>
            for i, pair in tied key i {
              row = row_of(pair, people)
              <dd><Opener row={row} place="{end.name}-{i}" on.open={open(row, value)}/></dd>
            }
          </div>
        }
      </dl>
    }
    <data_table.Table table={@table} label="Every pair" cards={false} class="pairs">
      view cell(row, field) {
        if field == "title" {
          <Opener row={row} place="{row.first}-{row.second}" on.open={open(row, value)}/>
        } else {
          <b>{crate.share(row.count, @stock.size)}</b>
          <span class="muted">" ({row.count.with_commas()})"</span>
        }
      }
    </data_table.Table>
  </section>
}

fn row_of(pair: Pair, people: [Person]) -> Row {
  title = Duo { first: people[pair.first], second: people[pair.second] }.title()
  Row { title, count: pair.count, first: pair.first, second: pair.second }
}

view Opener(row: Row, place: Str, on.open: Text) {
  <button id="pair-{place}" class="link" on.click={on.open("pair-{place}")}>{row.title}</button>
}
