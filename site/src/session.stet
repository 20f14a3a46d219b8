// The game that's on the page.
import ./art/glazing
import ./rules/job { Job }
import ./rules/wall { Wall }

pub var job = Job(Wall(:abbey, 3))
pub var panes = glazing.design(@job.wall)
