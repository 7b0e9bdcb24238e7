// A player's record.
import extra/data_table { column }
import widgets/relative_time { RelativeTime }
import ../../share/setup { past_walks_listed }
import ../../src/home { PastWalk }
import ./name_view { Names }
import ./wording { ordinal, plain, walk_number }

pub view PastWalks(walks: List<PastWalk>) {
  live columns = [
    column("title", "Walk", cell_class: "wrap"),
    column("rivals", "Against", cell_class: "wrap"),
    column("place", "Place"),
    column("score", "Score"),
    column("ended", "Ended"),
  ]
  live table = data_table.table(walks, walk => walk.id, @columns, default_sort: "-ended")

  best = walks.map(walk => walk.score).max() else return

  <section class="card stack">
    <h2>
      if walks.size < past_walks_listed { "Past walks" } else { "Your last {walks.size} walks" }
    </h2>
    <dl class="stats">
      <div><dt>"Finished"</dt><dd>"{walks.size}"</dd></div>
      <div><dt>"Won"</dt><dd>"{walks.count(walk => walk.place == 1)}"</dd></div>
      if walks.any(walk => walk.length > 1) {
        <div><dt>"Matches won"</dt><dd>"{walks.count(walk => walk.won_match)}"</dd></div>
      }
      <div><dt>"Best score"</dt><dd>{plain(best)}</dd></div>
    </dl>
    <data_table.Table table={@table} label="Past walks">
      view cell(walk, field) {
        match field {
          "title" => <a class="row-link" href="/walks/{walk.id}">
            {walk.title}
            if walk.length > 1 {
              <small class="walk-number">" {walk_number(walk.number, walk.length)}"</small>
            }
          </a>
          "rivals" => <span><Names names={walk.rival_names} before_last=", "/></span>
          "place" => <span class="badge" class.success={walk.place == 1}>
            {ordinal(walk.place)}
          </span>
          "score" => "{plain(walk.score)}"
          "ended" => <RelativeTime at={walk.ended} is_past={true}/>
          else => "{@table.cell_text(walk, field)}"
        }
      }
    </data_table.Table>
    if @table.page_count > 1 { <data_table.Footer table={@table}/> }
  </section>
}
