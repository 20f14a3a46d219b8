import ../rules/wall { Wall }
import ./glazing

test "the shards of a cracked pane have its colors, and are gone in two seconds" {
  job = Job(Wall(:chapel, 1))
  panes = glazing.design(job.wall)
  var effects = Effects()
  effects.follow(job, panes, :cracked(4))
  expect effects.specks.map(speck => speck.color) == panes[4].pieces.map(piece => piece.color)
  for _ in 0..240 { effects.follow(job, panes, none) }
  expect effects.specks.is_empty()
}
