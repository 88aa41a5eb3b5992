// A long statement is in pages, and keeps its page and its size of page from month to month.
import test_tabs { BrowserTab, css }
import server/scenarios { TestClient }
import ./helpers { accept_all, artist, hand_in, id_of, new_salon, redo, signed_in, stats }
import ./main { play }
import ./work { TicketNumber }

with scenarios, test_tabs

// Each line is ¥4,000, and has a ticket of its own.
fn earn_lines(owner: TestClient, earner: TestClient, month: Str, count: Int) {
  for number in 0..count {
    ticket = TicketNumber.of("{month}-{number}") else panic("it's short")
    _ = hand_in(earner, ticket, "{month}-01")
  }

  accept_all(owner)
}

fn can_press(tab: BrowserTab, button: Str) -> Bool {
  tab.is_visible(button) and tab.is_enabled(button)
}

// Pages through the statement as its reader would, and ends on the last page.
fn expect_to_reach(tab: BrowserTab, month: Str, count: Int) {
  cells = css("tbody .ticket")
  if tab.count(cells) < count { expect tab.has_text(css("main"), " of {count}") }
  while can_press(tab, "Previous page") { tab.click("Previous page") }

  var tickets = List<Text>(), amounts = List<Text>()
  loop {
    tickets += tab.texts(cells)
    amounts += tab.texts(css("tbody .card-top"))
    if not can_press(tab, "Next page") { break }
    tab.click("Next page")
  }

  expect tickets.sorted() == List.filled_by(count, number => "{month}-{number}").sorted()
  expect amounts == List.filled(count, Text("¥4,000"))
  expect tab.texts(css(".stats dd"))[0] == "¥{(4_000 * count).with_commas()}"
}

test "a long statement's last line is on its second page" {
  play(() => {
    aoi = artist("aoi")
    set_id = hand_in(aoi, "101")
    mio = artist("mio")
    for number in 0..25 {
      _ = redo(if number % 2 == 0 { mio } else { aoi }, set_id, [:left_ring])
    }

    accept_all(signed_in("owner"))
    tab = aoi.open_tab("/earnings")
    expect stats(tab) == [
      "Total: ¥3,600",
      "From 1 set: ¥4,000",
      "Gained by repairs: +¥4,800",
      "Lost to repairs: −¥5,200",
    ]
    expect tab.count(css("tbody tr")) == 25
    tab.click("Next page")
    expect tab.count(css("tbody tr")) == 1
  })
}

test "all of December's lines can be reached, after choosing short pages in January" {
  set_time_limit(3m)
  (is_owners, turns_page) = (each(false, true), each(true, false))
  play(() => {
    (owner, aoi, _) = new_salon()
    earn_lines(owner, aoi, "2027-01", 26)
    earn_lines(owner, aoi, "2026-12", 12)
    tab = if is_owners {
      owner.open_tab("/payroll/{id_of(owner, "aoi")}")
    } else {
      aoi.open_tab("/earnings")
    }

    tab.type("Rows per page", "10")
    if turns_page { tab.click("Next page") }
    tab.click("Previous month")
    expect_to_reach(tab, "2026-12", 12)
  })
}

test "every line can be reached, whatever size and page the last month was left on" {
  set_time_limit(5m)
  play(() => {
    (owner, aoi) = (signed_in("owner"), artist("aoi"))
    months: List<(Text, Int)> = [
      ("2027-03", 51), ("2027-02", 11), ("2027-01", 26), ("2026-12", 10), ("2026-11", 0),
    ]
    for (month, count) in months { earn_lines(owner, aoi, month, count) }

    tab = aoi.open_tab("/earnings")
    for size in ["10", "25", "50", "100"] {
      tab.type("Rows per page", size)
      for at, (month, count) in months {
        if at > 0 { tab.click("Previous month") }
        expect_to_reach(tab, month, count)
      }

      for (month, count) in months.reversed()[1..] {
        tab.click("Next month")
        expect_to_reach(tab, month, count)
      }
    }
  })
}
