// The game that's on the page.
import ./rules/job { Job }
import ./rules/wall { Wall }

pub var job = Job(Wall(:abbey, 3))
