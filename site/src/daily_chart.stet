// A bar for each day of a month, with what adds to pay above the line and what takes from it below.
// Taking back can put an amount on the other side from usual, and it's then striped.
import locale
import time
import ../../src/earnings { Source, StatementLine }
import ./money { yen }

// `lost` is usually negative.
data Bar { day: time.Date, sets: Int, gained: Int, lost: Int }

fn Bar.height(self) -> Int { max(0, @sets) + max(0, @gained) + max(0, @lost) }
fn Bar.depth(self) -> Int { max(0, -@sets) + max(0, -@gained) + max(0, -@lost) }

// The highest and the deepest bar together are this many pixels tall.
const chart_height = 140

pub view DailyChart(month: time.YearMonth, lines: List<StatementLine>) {
  live bars = month.first_day().through(month.last_day()).map(day => bar_for(day, lines))
  live highest = @bars.map(bar => bar.height()).max() else 0
  live deepest = @bars.map(bar => bar.depth()).max() else 0
  live range = max(1, @highest + @deepest)

  <figure>
    <div
      class="chart"
      role="img"
      aria-label="Earnings by day. The table below has the same amounts."
    >
      for bar in @bars key bar.day.day {
        <div class="day" data-tip={describe(bar)}>
          <div class="above" style.height="{pixels(@highest, @range)}px">
            <Block kind="lost reversed" amount={bar.lost} range={@range}/>
            <Block kind="gained" amount={bar.gained} range={@range}/>
            <Block kind="sets" amount={bar.sets} range={@range}/>
          </div>
          <div style.height="{pixels(@deepest, @range)}px">
            <Block kind="sets reversed" amount={-bar.sets} range={@range}/>
            <Block kind="gained reversed" amount={-bar.gained} range={@range}/>
            <Block kind="lost" amount={-bar.lost} range={@range}/>
          </div>
          <small>"{bar.day.day}"</small>
        </div>
      }
    </div>
    <figcaption>
      <span><i class="sets"></i>"Sets"</span>
      <span><i class="gained"></i>"Gained"</span>
      <span><i class="lost"></i>"Lost"</span>
      if @bars.any(bar => bar.sets < 0) {
        <span><i class="sets reversed"></i>"Sets taken back"</span>
      }
      if @bars.any(bar => bar.gained < 0) {
        <span><i class="gained reversed"></i>"Gains taken back"</span>
      }
      if @bars.any(bar => bar.lost > 0) {
        <span><i class="lost reversed"></i>"Losses given back"</span>
      }
    </figcaption>
  </figure>
}

view Block(kind: Literal, amount: Int, range: Int) {
  if amount > 0 {
    <i class={kind} style.height="{pixels(amount, range)}px"></i>
  }
}

// This rounds up, so that even a small amount shows.
fn pixels(amount: Int, range: Int) -> Int { (amount * chart_height).ceil_div(range) }

fn bar_for(day: time.Date, lines: [StatementLine]) -> Bar {
  that_day = lines.filter(line => line.day == day)
  Bar {
    day,
    sets: sum_of(that_day, :set),
    gained: sum_of(that_day, :gained),
    lost: sum_of(that_day, :lost),
  }
}

fn sum_of(lines: [StatementLine], source: Source) -> Int {
  lines.filter(line => line.source == source).sum(line => line.yen)
}

fn describe(bar: Bar) -> Text {
  lost = if bar.lost > 0 { "{yen(bar.lost)} of losses given back" } else { "{yen(-bar.lost)} lost" }
  amounts = "{yen(bar.sets)} from sets, {yen(bar.gained)} gained, {lost}"
  "{locale.date(bar.day, :month_and_day)}: {amounts}"
}
