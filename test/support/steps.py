"""Steps that several scripts take, as whoever is signed in."""
from support.built_server import TODAY, call

LARGEST = {"customer": "佐" * 60, "design": "桜" * 200, "price": 1_000_000}


def set_details(ticket, day=TODAY, customer="Yui", design="", price=10_000):
    return {"ticket": str(ticket), "customer": customer, "design": design, "price": price, "done_on": str(day)}


def hand_in(ticket, **details):
    """Returns the set's id."""
    return call("sets/hand_in", details=set_details(ticket, **details))


def redo(set_id):
    """Returns the id of a repair of one finger."""
    details = {"fingers": ["left_ring"], "done_on": str(TODAY), "note": ""}
    return call("repairs/hand_in", set_id=set_id, details=details)


def search_for(text):
    return {"search": text, "filter": "", "sort": "", "page": 1, "page_size": 25}
