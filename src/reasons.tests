// The reason on a statement's "Taken back" lines.
import calls { Edit, Seen }
import test_tabs { BrowserTab, css }
import server/backend { fake_user }
import server/private_rows { Private }
import server/scenarios { TestClient, kill, start }
import ./days
import ./earnings { StatementLine }
import ./helpers {
  accept, accept_all, close_month, correct, hand_in, id_of, lines, month_of, new_salon, on, redo,
  send_back, set_details, set_on, signed_in, take_back,
}
import ./main { play }
import ./repairs
import ./sets
import ./settling
import ./state { State }
import ./work { Fee, NailSet, Reason }

with scenarios

const january = "2027-01"

// An artist's January, as this reader gets it.
fn reasons_for(reader: TestClient, name: Str) -> List<Text> {
  in_short(lines(reader, january, id_of(signed_in("owner"), name)))
}

fn in_short(all: [StatementLine]) -> List<Text> {
  all.map(it => "{it.day} | {it.yen} | {it.reason else "-"}")
}

fn work_and_amounts(tab: BrowserTab) -> List<Text> {
  tab.texts(css("tbody :is(td:first-child, .card-top)"))
    .chunks(2)
    .map(it => it.join(" | "))
    .sorted()
}

test "a line keeps its reason once the set is corrected and accepted" with test_tabs {
  play(() => {
    (owner, aoi, _) = new_salon()
    id = hand_in(aoi, "1", "2027-01-05", price: 88_000)
    accept(owner, id)
    take_back(owner, id, "The price was ¥8,800")
    taken_back: List<Text> = [
      "2027-01-05 | 35200 | -",
      "2027-01-05 | -35200 | The price was ¥8,800",
    ]
    expect reasons_for(aoi, "aoi") == taken_back and reasons_for(owner, "aoi") == taken_back

    correct(aoi, "2027-01-05", set_details("1", "2027-01-05", price: 8_800))
    accept(owner, id)
    for tab in [aoi.open_tab("/earnings"), owner.open_tab("/payroll/{id_of(owner, "aoi")}")] {
      expect work_and_amounts(tab) == [
        "Full set | ¥3,520",
        "Full set | ¥35,200",
        "Taken back: Full set “The price was ¥8,800” | −¥35,200",
      ]
      expect tab.texts(css(".stats dd"))[0] == "¥3,520"
    }
  })
}

test "each taking back has its own reason, and a return's is on no line" {
  play(() => {
    (owner, aoi, _) = new_salon()
    id = hand_in(aoi, "1", "2027-01-05")
    accept(owner, id)
    take_back(owner, id, "Wrong day")
    correct(aoi, "2027-01-05", set_details("1", "2027-01-04"))
    send_back(owner, id, "Check the design")
    expect reasons_for(aoi, "aoi") == ["2027-01-05 | 4000 | -", "2027-01-05 | -4000 | Wrong day"]
    correct(aoi, "2027-01-04", set_details("1", "2027-01-04"))
    accept(owner, id)
    take_back(owner, id, "Entered twice")
    aoi.send(Server.sets.withdraw(Seen.of(set_on(aoi, "2027-01-04"))))

    expected: List<Text> = [
      "2027-01-04 | 4000 | -",
      "2027-01-04 | -4000 | Entered twice",
      "2027-01-05 | 4000 | -",
      "2027-01-05 | -4000 | Wrong day",
    ]
    expect reasons_for(aoi, "aoi") == expected
    kill()
    start([])
    expect reasons_for(aoi, "aoi") == expected
  })
}

test "a withdrawn repair's reason is on the first open day, for its artist alone" {
  play(() => {
    (owner, aoi, mio) = new_salon()
    id = redo(mio, hand_in(aoi, "1", "2026-12-10"), [:left_ring], "2026-12-12")
    accept_all(owner)
    close_month(owner, "2026-12")
    december = Server.earnings.statement(none, month_of("2026-12"))
    closed = (mio.send(december), owner.get("/downloads/payroll/2026-12").body)

    take_back(owner, id, "That was another ticket")
    mio.send(
      Server.repairs.withdraw(Seen.of(mio.send(Server.days.sheet(on("2026-12-12"))).repairs[0]))
    )
    expect reasons_for(mio, "mio") == ["2027-01-01 | -400 | That was another ticket"]
    expect mio.send(Server.earnings.statement(none, none)).lines[0].description
      == "Taken back: 1 finger returned to aoi (done on December 12)"
    expect (mio.send(december), owner.get("/downloads/payroll/2026-12").body) == closed

    expect reasons_for(aoi, "aoi") == ["2027-01-01 | 400 | -"]
    expect reasons_for(owner, "aoi") == ["2027-01-01 | 400 | That was another ticket"]
  })
}

test "what's taken back with a set has the set's reason, unless a repairer is reading"
    with test_tabs {
  play(() => {
    (owner, aoi, mio) = new_salon()
    set_id = hand_in(aoi, "1", "2027-01-02")
    repair_id = redo(mio, set_id, [:left_ring, :left_thumb], "2027-01-03")
    accept_all(owner)
    take_back(owner, repair_id, "Wrong hand")
    take_back(owner, set_id, "Wrong price")
    expect work_and_amounts(owner.open_tab("/payroll/{id_of(owner, "mio")}")) == [
      "Redid 2 fingers for aoi | +¥800",
      "Taken back with the set: 2 fingers returned to aoi “Wrong price” | +¥800",
      "Taken back with the set: Redid 2 fingers for aoi “Wrong price” | −¥800",
      "Taken back: 2 fingers returned to aoi “Wrong hand” | −¥800",
    ]

    mios = mio.open_tab("/earnings")
    expect mios.texts(css(".reason")) == ["“Wrong hand”"]
    expect not mios.received_text().contains("Wrong price")
    aois = aoi.open_tab("/earnings")
    expect aois.texts(css(".reason")) == ["“Wrong price”", "“Wrong price”", "“Wrong price”"]
    expect not aois.received_text().contains("Wrong hand")
  })
}

// A scene can only make rows as this release does, so this calls the server's code directly.
test "a line from before reasons were kept never gains one" {
  set = NailSet {
    artist_id: "aoi",
    ticket: "1",
    customer: "Yui",
    design: "",
    done_on: on("2027-01-05"),
    guarantee_days: 7,
    fee: Private("aoi", Fee { price: 10_000, rate: 40 }),
    handed_in_at: Moment.epoch(),
  }

  var db = State {}
  accept_and_take_back(edit db, set, "Wrong price")
  for id in db.ledger.all().keys() {
    _ = db.ledger.update(id, it => { it.reason = none })
  }

  older: List<Text> = ["2027-01-05 | 4000 | -", "2027-01-05 | -4000 | -"]
  expect in_short(earnings.lines_of(db, fake_user("aoi"), "aoi", month_of(january))) == older

  accept_and_take_back(edit db, set, "Still wrong")
  expect in_short(earnings.lines_of(db, fake_user("aoi"), "aoi", month_of(january)))
    == older + ["2027-01-05 | 4000 | -", "2027-01-05 | -4000 | Still wrong"]
}

fn accept_and_take_back(edit db: State, set: NailSet, reason: Reason) {
  db.sets.put("set", set)
  settling.accept_set(edit db, "set", set, 4_000)
  settling.take_back_set(edit db, "set", NailSet { ..set, status: :accepted }, reason)
}

test "the longest reason is shown whole, as it was typed, beside its amount" with test_tabs {
  play(() => {
    (owner, aoi, _) = new_salon()
    id = hand_in(aoi, "1", "2027-01-05")
    accept(owner, id)
    reason = Reason.of("<b>{"W".repeat(197)}") else panic("it has 200 characters")
    take_back(owner, id, reason)
    tab = aoi.open_tab("/earnings")
    for width in [390, 800, 1280] {
      tab.resize(width, 800)
      expect tab.texts(css(".reason")) == ["“{reason}”"]
      expect not tab.overflows_horizontally(css("html"))
      expect not tab.overflows_horizontally(css(".reason"))
      [row, words, amount] = ["", ".reason", ".card-top"].map(
        part => tab.bounding_box(css("tbody tr:has(.reason) {part}"))
      ) else panic("there are 3")
      for box in [words, amount] {
        expect 0.0 <= box.x and box.x + box.width <= F64(width)
        expect box.y + box.height <= row.y + row.height
      }

      expect not words.overlaps(amount)
    }
  })
}
