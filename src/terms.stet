// The owner sets the terms on which sets are handed in.
import calls { Edit }
import server/backend { Staff, User }
import server/private_rows { Private }
import ./access
import ./state { State, Terms }
import ./work { GuaranteeDays, Percent }

// This is apart from the saved `Terms`, whose defaults are a new salon's. With those, a call that
// left out a field would reset it, where this has it refused.
pub data UsualTerms { rate: Percent, guarantee_days: GuaranteeDays }

export query current(_: Staff, db: State) -> UsualTerms { shown(db.terms) }

export mutation change(_: Staff, edit db: State, terms: Edit<UsualTerms>) -> UsualTerms {
  UsualTerms { rate, guarantee_days } = terms.over(shown(db.terms))
  db.terms = Terms { rate, guarantee_days }
  shown(db.terms)
}

fn shown(saved: Terms) -> UsualTerms {
  UsualTerms { rate: saved.rate, guarantee_days: saved.guarantee_days }
}

// None puts the artist back on the salon's usual rate.
pub data OwnRate { rate: Percent? }

export mutation set_own_rate(
  staff: Staff,
  edit db: State,
  id: Text,
  own: Edit<OwnRate>,
) -> OwnRate {
  owner = User.of_staff(staff)
  artist_id = access.payee(db, owner, id)
  chosen = own.over(OwnRate { rate: access.own_rate(db, owner, artist_id) })
  match chosen.rate {
    some(rate) => db.rates.put(artist_id, Private(artist_id, rate))
    none => db.rates.remove(artist_id)
  }

  chosen
}
