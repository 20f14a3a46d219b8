// The page's address names its window, so a link to it gives a friend the same one.
import router
import ./rules/rose { Church, Seed }

pub fn church() -> Church? { Church.from_name(try router.query("church")) }
pub fn seed() -> Seed? { Seed.of(try (try router.query("window")).to_int()) }

pub fn show(church: Church, seed: Seed) { router.replace("?church={church.name}&window={seed}") }
