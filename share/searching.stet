// Each word is looked for in every ticket, so a search has a limit. No part of a ticket is longer.
pub const longest_search = 200
