// Every return, open or closed, to search and sort.
import locale
import extra/data_table { DataTable, FilterOption, Query }
import ../../share/phase { Phase }
import ../../src/logbook
import ./combining_parts { CombinedInto }
import ./layout { Shell }
import ./topic_parts { TopicTags }

view LogbookScreen(
  edit search: Text = "",
  edit filter: Text = "",
  edit sort: Text = "",
  edit page: Int = 1,
  edit page_size: Int = 25,
) at "/returns" in Shell {
  // An awaited query is run before the screen is drawn, so it can't be passed `@query`.
  live found = await Server.logbook.list(query_of(@search, @filter, @sort, @page, @page_size))
  live query = query_of(@search, @filter, @sort, @page, @page_size)
  live phases = Phase.all.map(it => FilterOption { value: it.name, label: it.label })
  live columns = [
    data_table.column("ticket", "Ticket"),
    data_table.column("phase", "Stage", sortable: false, options: @phases, cell_class: "card-top"),
    data_table.column("arrived", "Arrived"),
    data_table.column("topics", "Topics", sortable: false, cell_class: "wrap"),
    data_table.column("preparers", "Prepared by", sortable: false, cell_class: "wrap"),
    data_table.column("reviewer", "Reviewer", sortable: false),
  ]
  live table = data_table.table(
    @found.rows,
    row => row.id,
    @columns,
    @query,
    default_sort: "-arrived",
    server_total: @found.total,
    is_loading: @found.query != @query,
    on.query: (@search, @filter, @sort, @page, @page_size) = value.parts(),
  )

  <title>"Returns"</title>
  <main class="flow">
    <hgroup>
      <h1>"Returns"</h1>
      <p>
        "Search by ticket, topic or volunteer. If a client comes back, find their return here and reopen it."
      </p>
    </hgroup>
    <DataTable table={@table} label="Returns" empty="No tickets have been checked in yet.">
      view cell(row, field) {
        match field {
          "ticket" => <a class="row-link" href="/returns/{row.id}"><b>"Ticket {row.ticket}"</b></a>
          "phase" if row.combined_into is some(kept) => <CombinedInto kept={kept}/>
          "phase" => <span class="badge phase-badge phase-{row.phase.name}">{row.phase.label}</span>
          "arrived" => "{locale.date_time(row.arrived)}"
          "topics" => <TopicTags names={row.topics}/>
          "preparers" => "{row.preparers}"
          else => "{row.reviewer}"
        }
      }
    </DataTable>
  </main>
}

fn query_of(search: Str, filter: Str, sort: Str, page: Int, page_size: Int) -> Query {
  Query { search, filter, sort, page, page_size }
}
