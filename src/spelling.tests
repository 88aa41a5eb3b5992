// Tries every character that can't be seen, in each place where a number or a name is compared.
import calls { Edit }
import server/scenarios
import ./account { UserName }
import ./entries { SetDetails }
import ./helpers { artist, hand_in, set_details, signed_in }
import ./main { play }
import ./sets
import ./ticket_numbers
import ./work { CustomerName, TicketNumber }
import ./people

// Unicode has no property for these. The first two rows are all the others that left a canvas
// blank when Chromium drew each character, and the last has those that are blank by design in fonts
// that it lacked.
const other_blanks: List<Char> = [
  '\u{2800}', '\u{fff9}', '\u{fffa}', '\u{fffb}', '\u{fffc}',
  '\u{fb37}', '\u{fb3d}', '\u{fb3f}', '\u{fb42}', '\u{fb45}',
  '\u{303f}', '\u{13441}', '\u{13442}', '\u{16fe4}', '\u{1d159}',
]

fn characters_with(property: Str) -> List<Char> {
  ranges = unicode.property_ranges(property) else panic("it's one of Unicode's")
  var found = List<Char>()
  for range in ranges.chunks(2) {
    for code in range[0]..=range[1] { found.push(Char(code)) }
  }

  found
}

test "no blank makes a number or a name different, wherever it's put" {
  unseen = ["White_Space", "Default_Ignorable_Code_Point", "Cc"].flat_map(it => characters_with(it))
  for blank in unseen + other_blanks {
    for number in ["{blank}B142", "B{blank}142", "B1{blank}42", "B142{blank}"] {
      expect ticket_numbers.key(number) == ticket_numbers.key("B142")
    }

    for name in ["{blank}Aoi", "A{blank}oi", "Aoi{blank}"] {
      expect name_key(name) == name_key("Aoi")
    }
  }
}

test "a blank alone is no number or name" with scenarios {
  play(() => {
    aoi = artist("aoi")
    for blank in other_blanks {
      (some(ticket), some(customer), some(name)) = (
        TicketNumber.of("{blank}"),
        CustomerName.of("{blank}"),
        UserName.of("{blank}"),
      ) else panic("each is short")
      expect hand_in(aoi, ticket) fails e and e.message == "Enter the number that's on the ticket."
      expect aoi.send(Server.sets.hand_in(SetDetails { ..set_details("1"), customer })) fails e
        and e.message == "Enter the customer's name."
      expect aoi.send(Server.account.rename(Edit<UserName>.of("aoi", name))) fails e
        and e.message == "Enter a name that can be read."
    }
  })
}

test "no name has a character that changes the direction of text" with scenarios {
  play(() => {
    (owner, mio) = (signed_in("owner"), artist("mio"))
    for control in characters_with("Bidi_Control") {
      for typed in ["{control}ioA", "i{control}oA", "ioA{control}"] {
        name = UserName.of(typed) else panic("it's short")
        expect mio.send(Server.account.rename(Edit<UserName>.of("mio", name))) fails e
          and e.message.contains("direction")
        expect owner.send(Server.people.invite(name, "new@example.com", :artist)) fails e
          and e.message.contains("direction")
      }
    }

    // A name may still be in a script that runs from right to left.
    _ = mio.send(Server.account.rename(Edit<UserName>.of("mio", "مريم")))
  })
}
