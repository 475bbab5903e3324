// The branch line. It has a named place at every milepost, and a siding at every third one. The
// single track from one siding or terminus to the next is a stretch.

pub const last_mile = 12
pub const stretch_miles = 3
pub const stretch_count = 4

pub type Mile = Int where 0 <= it <= last_mile

// Stretches are counted from the town, whichever way a train is going.
pub type Stretch = Int where 0 <= it < stretch_count

// The places are in the order of their mileposts.
pub table Place | title: Str {
  town          | "Market Wagging"
  windmill      | "Windmill Hill"
  church        | "St Bernard's"
  barkham       | "Barkham Siding"
  wood          | "Badger Wood"
  farm          | "Home Farm"
  fetcham       | "Fetcham Siding"
  pond          | "Duck Pond"
  orchard       | "Cider Orchard"
  houndsley     | "Houndsley Siding"
  pasture       | "Long Pasture"
  castle        | "Castle Mound"
  port          | "Port Biscuit"
}

pub const farm_mile: Mile = Int(Place.farm)

pub fn place_at(mile: Mile) -> Place { Place.all[mile] }

pub fn is_terminus(mile: Mile) -> Bool { mile == 0 or mile == last_mile }

pub fn is_single_track(mile: Mile) -> Bool { mile % stretch_miles != 0 }

pub fn is_siding(mile: Mile) -> Bool { not is_single_track(mile) and not is_terminus(mile) }

test "the places that are called sidings are the ones that have one" (mile: Mile) {
  expect is_siding(mile) == place_at(mile).title.ends_with("Siding")
}
