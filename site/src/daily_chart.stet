// A bar for each day of a month, with what was earned above the line and what was lost below it.
import locale
import time
import ../../src/earnings { Source, StatementLine }
import ./money { yen }

data Bar { day: time.Date, sets: Int, gained: Int, lost: Int }

// The highest and the deepest bar together are this many pixels tall.
const chart_height = 140

pub view DailyChart(month: time.YearMonth, lines: List<StatementLine>) {
  live bars = month.first_day().through(month.last_day()).map(day => bar_for(day, lines))
  live highest = @bars.map(bar => bar.sets + bar.gained).max() else 0
  live deepest = @bars.map(bar => bar.lost).max() else 0
  live range = max(1, @highest + @deepest)

  <figure>
    <div
      class="chart"
      role="img"
      aria-label="Earnings by day. The table below has the same amounts."
    >
      for bar in @bars key bar.day.day {
        <div class="day" data-tip={describe(bar)}>
          <div class="above" style.height="{pixels(@highest, @range)}px">
            <i class="gained" style.height="{pixels(bar.gained, @range)}px"></i>
            <i class="sets" style.height="{pixels(bar.sets, @range)}px"></i>
          </div>
          <div style.height="{pixels(@deepest, @range)}px">
            <i class="lost" style.height="{pixels(bar.lost, @range)}px"></i>
          </div>
          <small>"{bar.day.day}"</small>
        </div>
      }
    </div>
    <figcaption>
      <span><i class="sets"></i>"Sets"</span>
      <span><i class="gained"></i>"Gained"</span>
      <span><i class="lost"></i>"Lost"</span>
    </figcaption>
  </figure>
}

// This rounds up, so that even a small amount shows.
fn pixels(amount: Int, range: Int) -> Int { (amount * chart_height).ceil_div(range) }

fn bar_for(day: time.Date, lines: [StatementLine]) -> Bar {
  that_day = lines.filter(line => line.day == day)
  Bar {
    day,
    sets: sum_of(that_day, :set),
    gained: sum_of(that_day, :gained),
    lost: -sum_of(that_day, :lost),
  }
}

fn sum_of(lines: [StatementLine], source: Source) -> Int {
  lines.filter(line => line.source == source).sum(line => line.yen)
}

fn describe(bar: Bar) -> Text {
  amounts = "{yen(bar.sets)} from sets, {yen(bar.gained)} gained, {yen(bar.lost)} lost"
  "{locale.date(bar.day, :month_and_day)}: {amounts}"
}
