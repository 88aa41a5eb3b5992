// Every ticket, to find the one that a returning customer's set was on.
import locale
import extra/data_table { Query }
import ../../share/searching { longest_search }
import ../../src/search
import ./layout { Shell }
import ./parts { GuaranteeBadge }

view SearchScreen(
  edit search: Text = "",
  edit sort: Text = "",
  edit page: Int = 1,
  edit page_size: Int = 25,
) at "/tickets" in Shell {
  live found = await Server.search.tickets(Query {
    search: @search,
    sort: @sort,
    page: @page,
    page_size: @page_size,
  })

  live query = Query { search: @search, sort: @sort, page: @page, page_size: @page_size }
  live columns = [
    data_table.column("number", "Ticket", sortable: false),
    data_table.column("customer", "Customer", sortable: false, cell_class: "card-top"),
    data_table.column("design", "Design", sortable: false, cell_class: "wrap wide-only"),
    data_table.column("artist", "Artist", sortable: false),
    data_table.column("done_on", "Done on"),
    data_table.column("guaranteed_through", "Guarantee", sortable: false),
  ]
  live table = data_table.table(
    @found.page.rows,
    ticket => ticket.id,
    @columns,
    @query,
    default_sort: "-done_on",
    server_total: @found.page.total,
    is_loading: @found.page.query != @query,
    on.query: (@search, @sort, @page, @page_size) =
      (value.search, value.sort, value.page, value.page_size),
  )

  <title>"Tickets"</title>
  <header>
    <hgroup>
      <h1>"Tickets"</h1>
      <p>"To enter a repair, open the customer's original ticket."</p>
    </hgroup>
  </header>
  <div class="stack">
    <data_table.Search
      table={@table}
      label="Ticket number or name"
      class="ticket-search"
      maxlength={longest_search}
    />
    <data_table.Table table={@table} label="Tickets" empty="No sets have been handed in yet.">
      view cell(ticket, field) {
        match field {
          "number" => <a class="row-link ticket" href="/tickets/{ticket.id}">{ticket.number}</a>
          "done_on" => "{locale.date(ticket.done_on)}"
          "guaranteed_through" => <GuaranteeBadge
            through={ticket.guaranteed_through}
            today={@found.today}
          />
          else => "{@table.cell_text(ticket, field)}"
        }
      }
    </data_table.Table>
    <data_table.Footer table={@table}/>
  </div>
}
