// An artist's earnings for a month: their own, or anyone's for an owner.
import locale
import time
import extra/data_table
import ../../src/account
import ../../src/earnings { Statement, StatementLine, Waiting }
import ./adjustment_form { AdjustButton }
import ./daily_chart { DailyChart }
import ./layout { Shell }
import ./money { Change, Earned, yen }
import ./parts { MonthName, MonthStepper, OwnersReason, ReversalNote, Stat, TicketLink }

view EarningsScreen(month: time.YearMonth? = none) at "/earnings" in Shell {
  live statement = await Server.earnings.statement(none, month)

  <StatementPage title="Your earnings" statement={@statement}/>
}

view ArtistScreen(
  artist_id: Text,
  month: time.YearMonth? = none,
) at "/payroll/{artist_id}" in Shell {
  live statement = await Server.earnings.statement(artist_id, month)
  live me = await Server.account.me()

  <StatementPage title="{@statement.artist}'s earnings" statement={@statement}>
    if @me.is_owner and not @statement.is_closed {
      <AdjustButton
        artist_id={artist_id}
        artist={@statement.artist}
        month={@statement.month}
        key={"{artist_id} {@statement.month}"}
      />
    }
  </StatementPage>
}

// `children` are more buttons for the header.
view StatementPage(title: Str, statement: Statement, children: view()) {
  totals = statement.totals

  <title>{title}</title>
  <header>
    <hgroup>
      <h1>{title}</h1>
      <MonthName month={statement.month} is_closed={statement.is_closed}/>
    </hgroup>
    children()
    <MonthStepper month={statement.month} has_next={statement.has_ended}/>
  </header>
  <dl class="stats">
    <Stat label="Total">{yen(totals.total)}</Stat>
    <Stat label={sets_label(statement)}><Earned amount={totals.sets}/></Stat>
    <Stat label="Gained by repairs"><Change amount={totals.gained}/></Stat>
    <Stat label="Lost to repairs"><Change amount={totals.lost}/></Stat>
    if totals.adjusted != 0 {
      <Stat label="Adjustments"><Change amount={totals.adjusted}/></Stat>
    }
  </dl>
  <ReversalNote totals={[totals]}/>
  <WaitingNote waiting={statement.waiting}/>
  if not statement.lines.is_empty() {
    <DailyChart month={statement.month} lines={statement.lines}/>
  }
  <LinesTable lines={statement.lines}/>
}

fn sets_label(statement: Statement) -> Text {
  taken_back = statement.lines.count(line => line.source is :set and line.is_taken_back)
  accepted = (statement.totals.set_count + taken_back).with_noun("set", "sets")
  if taken_back == 0 { "From {accepted}" } else { "From {accepted}, less {taken_back} taken back" }
}

view WaitingNote(waiting: Waiting) {
  parts = waiting_parts(waiting)

  if not parts.is_empty() {
    <p class="alert">"Waiting to be accepted, and not counted yet: {locale.list(parts)}."</p>
  }
}

fn waiting_parts(waiting: Waiting) -> List<Text> {
  Waiting { sets, commission, repairs_by_them: gains, repairs_to_their_work: losses } = waiting
  var parts = List<Text>()
  if sets > 0 {
    parts.push("{sets.with_noun("set", "sets")} worth {yen(commission)}")
  }

  if gains > 0 {
    parts.push("{gains.with_noun("repair", "repairs")} handed in")
  }

  if losses > 0 {
    parts.push("{losses.with_noun("repair", "repairs")} that would take shares away")
  }

  parts
}

view LinesTable(lines: List<StatementLine>) {
  live columns = [
    data_table.column("description", "Work", cell_class: "wrap"),
    data_table.column("day", "Day"),
    data_table.column("ticket", "Ticket"),
    data_table.column("customer", "Customer"),
    data_table.column("yen", "Amount", cell_class: "card-top"),
  ]
  live table = data_table.table(lines, line => line.id, @columns, default_sort: "-day")

  <div class="stack">
    <data_table.Table
      table={@table}
      label="Earnings"
      empty="Nothing has been accepted for this month."
    >
      view cell(line, field) {
        match field {
          "description" => {
            {line.description}
            <OwnersReason reason={line.reason}/>
          }
          "day" => "{locale.date(line.day, :month_and_day)}"
          "ticket" => if line.set_id is some(id) { <TicketLink set_id={id} number={line.ticket}/> }
          "yen" => if line.source is :set {
            <Earned amount={line.yen}/>
          } else {
            <Change amount={line.yen}/>
          }
          else => "{@table.cell_text(line, field)}"
        }
      }
    </data_table.Table>

    // A long statement keeps this on one page too, so that shorter pages can be chosen again.
    if @table.page_count > 1 or lines.size > 25 { <data_table.Footer table={@table}/> }
  </div>
}
