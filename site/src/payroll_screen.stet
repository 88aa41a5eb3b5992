// What the owner has to pay each artist for a month.
import avatar { Avatar }
import calls
import icons { Icon }
import locale
import time
import extra/data_table
import widgets/dialog
import ../../src/payroll { PayRow, Payroll }
import ./layout { Shell }
import ./money { Change, Earned, SetCount, yen }
import ./parts { MonthName, MonthStepper, ReversalNote, Stat }

view PayrollScreen(month: time.YearMonth? = none) at "/payroll" in Shell {
  live sheet = await Server.payroll.for_month(month)

  <title>"Payroll"</title>
  <header>
    <hgroup>
      <h1>"Payroll"</h1>
      <MonthName month={@sheet.month} is_closed={@sheet.is_closed}/>
    </hgroup>
    <MonthStepper month={@sheet.month} has_next={@sheet.has_ended}/>
  </header>
  if @sheet.to_close_first is some(earlier) {
    <p class="alert">
      <span>
        <a href="/payroll?month={earlier}">{locale.date(earlier.first_day(), :month_and_year)}</a>
        " has pay in it, and has to be closed before this month."
      </span>
    </p>
  }
  <dl class="stats">
    <PayTotals amounts={@sheet.rows.map(row => row.totals.total)}/>
    <Stat label="Sets accepted">
      <SetCount count={@sheet.rows.sum(row => row.totals.set_count)}/>
    </Stat>
    <Stat label="Moved by repairs">
      <Earned amount={@sheet.rows.sum(row => row.totals.gained)}/>
    </Stat>
    <Stat label="Still to review">"{@sheet.waiting_count}"</Stat>
  </dl>
  <PayTable rows={@sheet.rows} month={@sheet.month}/>
  <ReversalNote totals={@sheet.rows.map(row => row.totals)}/>
  <div class="row">
    <a class="button" href="/downloads/payroll/{@sheet.month}" download>
      <Icon name={icons.download}/>"Download CSV"
    </a>
    if @sheet.has_ended and not @sheet.is_closed and @sheet.to_close_first is none {
      <CloseButton sheet={@sheet} key={"{@sheet.month}"}/>
    }
  </div>
}

// What one artist owes doesn't lessen what the others are paid.
view PayTotals(amounts: List<Int>) {
  owed = -amounts.filter(it => it < 0).sum()

  <Stat label="Total to pay">{yen(amounts.filter(it => it > 0).sum())}</Stat>
  if owed > 0 { <Stat label="Owed to the salon">{yen(owed)}</Stat> }
}

view PayTable(rows: List<PayRow>, month: time.YearMonth) {
  live columns = [
    data_table.column("artist", "Artist"),
    data_table.column("totals.set_count", "Sets"),
    data_table.column("totals.sets", "From sets"),
    data_table.column("totals.gained", "Gained"),
    data_table.column("totals.lost", "Lost"),
    data_table.column("totals.adjusted", "Adjusted"),
    data_table.column("totals.total", "To pay", cell_class: "card-top"),
  ]
  live table =
    data_table.table(rows, row => row.id, @columns, default_sort: "artist", is_paged: false)

  <data_table.Table
    table={@table}
    label="Payroll"
    empty="Nothing has been accepted for this month."
  >
    view cell(row, field) {
      match field {
        "artist" => <a
          class="row-link person"
          href="/payroll/{row.id}?month={month}"
          aria-label={row.artist}
        >
          <Avatar name={row.artist}/>{row.artist}
        </a>
        "totals.set_count" => <SetCount count={row.totals.set_count}/>
        "totals.sets" => <Earned amount={row.totals.sets}/>
        "totals.gained" => <Change amount={row.totals.gained}/>
        "totals.lost" => <Change amount={row.totals.lost}/>
        "totals.adjusted" => <Change amount={row.totals.adjusted}/>
        "totals.total" => <strong>{yen(row.totals.total)}</strong>
        else => "{@table.cell_text(row, field)}"
      }
    }
  </data_table.Table>
}

view CloseButton(sheet: Payroll) {
  live decision = calls.deciding_on(sheet)
  live name = locale.date(sheet.month.first_day(), :month)

  <button
    class="primary"
    on.click={
      if await dialog.confirm(
        "Close {@name} for good?",
        detail: closing_warning,
        accept: "Close it",
      ) {
        await Server.payroll.close(@decision.seen)
      }
    }
  >
    <Icon name={icons.lock}/>"Close {@name}"
  </button>
}

const closing_warning = "Its figures, and those of earlier months, will never change. Any of their work that you accept later will count in the next month."
