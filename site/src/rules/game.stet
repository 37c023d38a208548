// One game on one pond. This joins the lizard's feet to the rings, pads, froglets and caiman.
import ./caiman { Caiman, earshot, is_next_mood }
import ./crowd { Crowd, can_follow }
import ./levels { Level, Opening }
import ./lizard { Controls, Lizard }
import ./plane { Point, direction, distance }
import ./pond { Pond }
import ./ripples { Footfall, Ring }

part game_claims

// The rules are never stepped by more than this, or a ring could skip over a froglet.
pub const longest_step = 0.02

// A foot that came down on a pad. It's remembered for a second, which is as long as it shows.
pub data Stamp { pad: Int, footfall: Footfall, age: F64 = 0.0 }

// `seconds` is the time that the lizard has spent off the bank, which is the score.
pub type Game {
  pub readonly level: Level,
  pub readonly crowd: Crowd,
  pub readonly caiman: Caiman,
  pub readonly lizard: Lizard,
  pub readonly rings: List<Ring> = [],
  pub readonly stamps: List<Stamp> = [],
  pub readonly seconds: F64 = 0.0,
}

pub fn Game.new(level: Level) -> Game { Game.from_opening(level, level.opening()) }

pub fn Game.from_opening(level: Level, opening: Opening) -> Game {
  claim result.rings.is_empty()

  pond = level.pond()
  Game {
    level,
    crowd: Crowd(pond, opening.froglets),
    caiman: opening.caiman,
    lizard: Lizard(pond, level.bearing()),
  }
}

pub fn Game.is_won(self) -> Bool {
  claim result == (@caiman.mood is :asleep and @crowd.count_aboard() == @crowd.froglets.size)

  @caiman.is_asleep() and @crowd.froglets.all(froglet => froglet.is_aboard())
}

pub fn Game.tenths(self) -> Size { (@seconds * 10.0).to_int_clamped(0, 1 << 40) }

// A foot that comes down on the bank, a pad or the caiman's back makes no splash.
fn Game.is_open_water(self, place: Point) -> Bool {
  claim if result {
    every middle in @crowd.pond.pads { not (distance(middle, place) <= 45.0) }
  }

  @crowd.pond.is_water(place)
    and @crowd.pond.pad_at(place) is none
    and not @caiman.has_body_at(place)
}

// A dunking only costs a paddle, so the lizard holds back a slap that would wake the caiman. After
// a win, nothing would.
pub fn Game.would_splash(self, footfall: Footfall) -> Bool {
  is_held_back = footfall.is_slap() and @caiman.would_wake_at(footfall.place) and not @is_won()
  @is_open_water(footfall.place) and not is_held_back
}

// game_claims.stet spells out the claims that are only named here.
pub fn Game.step(edit self, controls: Controls, seconds: F64) {
  // The froglets and the pads
  claim @has_kept_froglets_since(old self, seconds)
  claim @crowd.has_drifted_since(old @crowd, @caiman, @rings, seconds)
  claim @has_left_sitters_alone_since(old self)
  claim @crowd.has_flung_evenly_since(old @crowd)

  // The rings
  claim @has_rings_only_from_feet_since(old self)
  claim @has_ring_for_each_splash_since(old self)
  claim @has_aged_rings_since(old self, seconds)
  claim have_young_ones_spread(old @rings, @rings, seconds)

  // The caiman and his pond
  claim @has_woken_just_at_splash_since(old self)
  claim @has_kept_moods_since(old self, seconds)
  claim identical(@crowd.pond, old @crowd.pond) and identical(@caiman.center, old @caiman.center)

  // The lizard, which nothing else can hold up
  claim identical(@lizard, stepped(old @lizard, @crowd.pond, controls, seconds))
  claim @has_dunked_harmlessly_since(old self, seconds)

  // The clock and the win
  claim @has_kept_time_since(old self, seconds)
  claim if old @is_won() { @is_won() and identical(@seconds, old @seconds) }

  if @lizard.gait is not :ashore and not @is_won() { @seconds += seconds }
  @caiman.step(seconds)
  @rings = spread(@rings, seconds)
  @stamps = aged(@stamps, seconds)
  var stamped_pad: Int? = none
  if @lizard.step(@crowd.pond, controls, seconds) is some(footfall) {
    if @would_splash(footfall) {
      @rings.push(Ring { footfall })
      if not @is_won() { _ = @caiman.hear(footfall.place) }
    } else if not footfall.is_slap() and @crowd.pond.pad_at(footfall.place) is some(pad) {
      stamped_pad = pad
      @stamps.push(Stamp { pad, footfall })
    }
  }

  @crowd.step(@caiman, @rings, stamped_pad, seconds)
}

fn spread(rings: [Ring], seconds: F64) -> List<Ring> {
  claim every ring in result { is_among(ring.footfall, rings) }
  claim identical(result[..], still_spreading(rings, seconds))
  claim have_young_ones_spread(rings, result, seconds)

  rings.map(ring => Ring { ..ring, age: ring.age + seconds }).filter(ring => not ring.is_spent())
}

fn aged(stamps: [Stamp], seconds: F64) -> List<Stamp> {
  stamps.map(stamp => Stamp { ..stamp, age: stamp.age + seconds }).filter(stamp => stamp.age < 1.0)
}
