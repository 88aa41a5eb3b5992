{
  "aoi": {
    "artist": "Aoi",
    "month": "2027-01",
    "is_closed": false,
    "lines": [
      {"id": "06649305f7adc0214277a629f9c16975-0", "day": "2027-01-02", "source": "set", "set_id": "06649305f7adc0214277a629f9c16975", "ticket": "1", "customer": "Yui", "description": "Full set", "yen": 4000, "is_taken_back": false},
      {"id": "06649305f7adc0214277a629f9c16975-cancelled-0", "day": "2027-01-02", "source": "set", "set_id": "06649305f7adc0214277a629f9c16975", "ticket": "1", "customer": "Yui", "description": "Taken back: Full set", "yen": -4000, "is_taken_back": true, "reason": "Wrong price"},
      {"id": "06649305f7adc0214277a629f9c16975/000001-0", "day": "2027-01-02", "source": "set", "set_id": "06649305f7adc0214277a629f9c16975", "ticket": "1", "customer": "Yui", "description": "Full set", "yen": 4800, "is_taken_back": false},
      {"id": "06649305f7e8587da72468e1c4f60a54-0", "day": "2027-01-03", "source": "lost", "set_id": "06649305f7adc0214277a629f9c16975", "ticket": "1", "customer": "Yui", "description": "2 fingers redone by Mio", "yen": -800, "is_taken_back": false},
      {"id": "06649305f7e8587da72468e1c4f60a54-back-0", "day": "2027-01-03", "source": "lost", "set_id": "06649305f7adc0214277a629f9c16975", "ticket": "1", "customer": "Yui", "description": "Taken back: 2 fingers returned by Mio", "yen": 800, "is_taken_back": true},
      {"id": "06649305f7e8587da72468e1c4f60a54-back-cancelled-0", "day": "2027-01-03", "source": "lost", "set_id": "06649305f7adc0214277a629f9c16975", "ticket": "1", "customer": "Yui", "description": "Taken back with the set: 2 fingers returned by Mio", "yen": -800, "is_taken_back": true, "reason": "Wrong price"},
      {"id": "06649305f7e8587da72468e1c4f60a54-cancelled-0", "day": "2027-01-03", "source": "lost", "set_id": "06649305f7adc0214277a629f9c16975", "ticket": "1", "customer": "Yui", "description": "Taken back with the set: 2 fingers redone by Mio", "yen": 800, "is_taken_back": true, "reason": "Wrong price"},
      {"id": "06649305f7e8587da72468e1c4f60a54/000001-0", "day": "2027-01-03", "source": "lost", "set_id": "06649305f7adc0214277a629f9c16975", "ticket": "1", "customer": "Yui", "description": "1 finger redone by Mio", "yen": -400, "is_taken_back": false},
      {"id": "06649305f7e8587da72468e1c4f60a54/000001-cancelled-0", "day": "2027-01-03", "source": "lost", "set_id": "06649305f7adc0214277a629f9c16975", "ticket": "1", "customer": "Yui", "description": "Taken back with the set: 1 finger redone by Mio", "yen": 400, "is_taken_back": true, "reason": "Wrong price"},
      {"id": "06649305f7e8587da72468e1c4f60a54/000002-0", "day": "2027-01-03", "source": "lost", "set_id": "06649305f7adc0214277a629f9c16975", "ticket": "1", "customer": "Yui", "description": "1 finger redone by Mio", "yen": -480, "is_taken_back": false}
    ],
    "totals": {"set_count": 1, "sets": 4800, "gained": 0, "lost": -480, "adjusted": 0, "total": 4320},
    "waiting": {"sets": 0, "commission": 0, "repairs_by_them": 0, "repairs_to_their_work": 0}
  },
  "mio": {
    "artist": "Mio",
    "month": "2027-01",
    "is_closed": false,
    "lines": [
      {"id": "06649305f7e8587da72468e1c4f60a54-1", "day": "2027-01-03", "source": "gained", "set_id": "06649305f7adc0214277a629f9c16975", "ticket": "1", "customer": "Yui", "description": "Redid 2 fingers for Aoi", "yen": 800, "is_taken_back": false},
      {"id": "06649305f7e8587da72468e1c4f60a54-back-1", "day": "2027-01-03", "source": "gained", "set_id": "06649305f7adc0214277a629f9c16975", "ticket": "1", "customer": "Yui", "description": "Taken back: 2 fingers returned to Aoi", "yen": -800, "is_taken_back": true, "reason": "Not the thumb"},
      {"id": "06649305f7e8587da72468e1c4f60a54-back-cancelled-1", "day": "2027-01-03", "source": "gained", "set_id": "06649305f7adc0214277a629f9c16975", "ticket": "1", "customer": "Yui", "description": "Taken back with the set: 2 fingers returned to Aoi", "yen": 800, "is_taken_back": true},
      {"id": "06649305f7e8587da72468e1c4f60a54-cancelled-1", "day": "2027-01-03", "source": "gained", "set_id": "06649305f7adc0214277a629f9c16975", "ticket": "1", "customer": "Yui", "description": "Taken back with the set: Redid 2 fingers for Aoi", "yen": -800, "is_taken_back": true},
      {"id": "06649305f7e8587da72468e1c4f60a54/000001-1", "day": "2027-01-03", "source": "gained", "set_id": "06649305f7adc0214277a629f9c16975", "ticket": "1", "customer": "Yui", "description": "Redid 1 finger for Aoi", "yen": 400, "is_taken_back": false},
      {"id": "06649305f7e8587da72468e1c4f60a54/000001-cancelled-1", "day": "2027-01-03", "source": "gained", "set_id": "06649305f7adc0214277a629f9c16975", "ticket": "1", "customer": "Yui", "description": "Taken back with the set: Redid 1 finger for Aoi", "yen": -400, "is_taken_back": true},
      {"id": "06649305f7e8587da72468e1c4f60a54/000002-1", "day": "2027-01-03", "source": "gained", "set_id": "06649305f7adc0214277a629f9c16975", "ticket": "1", "customer": "Yui", "description": "Redid 1 finger for Aoi", "yen": 480, "is_taken_back": false}
    ],
    "totals": {"set_count": 0, "sets": 0, "gained": 480, "lost": 0, "adjusted": 0, "total": 480},
    "waiting": {"sets": 0, "commission": 0, "repairs_by_them": 0, "repairs_to_their_work": 0}
  },
  "ticket": {
    "number": "1",
    "customer": "Yui",
    "design": "",
    "artist": "Aoi",
    "done_on": "2027-01-02",
    "guaranteed_through": "2027-01-09",
    "stage": "accepted",
    "may_take_back": true,
    "price": 12000,
    "commission": 4800,
    "holders": [
      {"id": "m06649305f3f888b66462b9b0cacb118e", "name": "Aoi", "fingers": ["left_little", "left_middle", "left_index", "left_thumb", "right_thumb", "right_index", "right_middle", "right_ring", "right_little"], "yen": 4320},
      {"id": "m06649305f5c5788fc02310d4b7d371de", "name": "Mio", "fingers": ["left_ring"], "yen": 480}
    ],
    "repairs": [
      {"id": "06649305f7e8587da72468e1c4f60a54", "set_id": "06649305f7adc0214277a629f9c16975", "ticket": "1", "customer": "Yui", "guaranteed_through": "2027-01-09", "artist": "Mio", "details": {"fingers": ["left_ring"], "done_on": "2027-01-03", "note": ""}, "accepted_as": {"fingers": ["left_ring"], "done_on": "2027-01-03", "note": ""}, "moves": [{"from": "Aoi", "finger_count": 1, "yen": 480}], "may_change": false, "stage": "accepted", "handed_in_at": "2027-01-08T18:21:23.375Z"}
    ]
  },
  "download": "\ufeffArtist,Sets,From sets,Gained,Lost,Adjusted,To pay\r\n\"Aoi\",\"1\",\"4800\",\"0\",\"-480\",\"0\",\"4320\"\r\nMio,0,0,480,0,0,480\r\n"
}
