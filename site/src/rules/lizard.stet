// The basilisk. It stays on top of the water for just as long as it keeps up its speed.
import math { pi, tau }
import ./plane { Point, angle_of, direction, distance, is_in_garden, moved_toward, turn_between }
import ./pond { Pond }
import ./ripples { Footfall, Side }

pub const sprint_speed = 255.0
pub const sinking_speed = 120.0
const acceleration = 700.0
const drag = 300.0
const paddle_speed = 135.0

// These are in radians a second.
const turn_rate = 4.3
const stroll_rate = 1.5

// The distance between one footfall and the next, and from each to the line that it's running on.
pub const stride_length = 40.0
pub const straddle = 7.0

// It goes down with three last slaps of its feet, this many seconds after it sinks.
const slap_times = [0.15, 0.3, 0.45]

// How long one dash can last, and the share that's left when it's time to make for the bank.
const breath_seconds = 14.0
pub const low_breath = 0.25

// How far up the bank it stands between dashes.
const perch_distance = 16.0

// How many spots there are round the bank for a dunked lizard to climb out at.
const landing_count = 72

// How far out its first stride has to take it, for either foot to clear a slanting bank.
const first_stride_room = straddle + 3.0

// The amount of a turn runs from -1, which is hard left, to 1.
pub type Steering = turn(amount: F64) | toward(Point)
pub data Controls { is_sprinting: Bool = false, steering: Steering = :turn(0) }

pub type Gait = ashore | sprinting | paddling(landing: Point)
pub type SlapCount = Int where 0 <= it <= slap_times.size

pub data Lizard {
  place: Point,
  heading: F64,
  gait: Gait = :ashore,
  speed: F64 = 0.0,
  breath: F64 = 1.0,
  stride: F64 = 0.0,           // This runs from 0 at one footfall to 1 at the next.
  stride_side: Side = :right,  // This is the foot that a sprint last put down.
  is_on_first_stride: Bool = false,
  can_set_off: Bool = true,  // Each dash takes a press of its own.
  seconds_sunk: F64 = 0.0,
  slaps: SlapCount = 0,  // How many it has made since it sank, wherever they landed.
}

pub fn Lizard.new(pond: Pond, bearing: F64) -> Lizard {
  place = perch_at(pond, bearing)
  Lizard { place, heading: angle_of(-place) }
}

fn perch_at(pond: Pond, bearing: F64) -> Point {
  bank = pond.bank_at(bearing)
  bank + bank.normalize_or_zero() * perch_distance
}

pub fn Lizard.is_dunked(self) -> Bool { @gait is :paddling(_) }

// The side whose foot came down last. Slaps go on alternating from the sprint's last foot.
pub fn Lizard.side(self) -> Side {
  has_swapped = @is_dunked() and @slaps % 2 == 1
  if has_swapped { @stride_side.other() } else { @stride_side }
}

// The foot that it's standing on, or has last slapped with.
pub fn Lizard.foot(self) -> Point {
  @place + direction(@heading + pi / 2.0) * (straddle * @side().sign)
}

// Returns the footfall, if a foot came down.
pub fn Lizard.step(edit self, pond: Pond, controls: Controls, seconds: F64) -> Footfall? {
  claim if result is some(footfall) {
    identical(footfall.place, @foot())
      and identical(footfall.heading, direction(@heading))
      and @side() != old @side()
      and footfall.slapping_side == (if @is_dunked() { some(@side()) } else { none })
  }

  claim (result is not none) == (@has_strode_since(old self) or @has_slapped_since(old self))
  claim @has_strode_since(old self) == (@stride_side != old @stride_side)

  // Each sinking starts its own count. A slap comes in the first step that reaches its time.
  claim if @is_dunked() and not old @is_dunked() { @slaps == 0 and @seconds_sunk == 0.0 }
  claim if @is_dunked() and old @is_dunked() {
    identical(@seconds_sunk, old @seconds_sunk + seconds)
      and @slaps == old @slaps + Int(result is not none)
      and keeps_slap_time(old @slaps, @seconds_sunk, result is not none)
  }

  // It never starts a dash unasked.
  claim if @gait is :sprinting and (old @gait) is not :sprinting { controls.is_sprinting }

  // It can't run slowly. It sinks only by slowing down, and then makes for the nearest landing.
  claim if @gait is :sprinting { not (@speed < sinking_speed) }
  claim if @gait is :paddling(landing) and not old @is_dunked() {
    (old @gait) is :sprinting
      and @speed < sinking_speed
      and is_nearest_landing(pond, @place, landing)
  }

  // A sprint carries it forward at its speed, and can't end on the water without a dunking.
  claim if (old @gait) is :sprinting {
    if @gait is :ashore {
      not pond.is_water(@place)
    } else {
      identical(@place, old @place + direction(@heading) * (@speed * seconds))
    }
  }

  // Whatever is pressed, a dunked lizard gains on its landing until it climbs out there, rested.
  claim if (old @gait) is :paddling(landing) {
    if distance(old @place, landing) > paddle_speed * seconds {
      identical(@gait, old @gait) and has_gained_on(landing, old @place, @place, seconds)
    } else {
      @gait is :ashore and identical(@place, landing) and @breath == 1.0
    }
  }

  if not controls.is_sprinting { @can_set_off = true }
  match @gait {
    :ashore if @can_set_off and asks_for_dash(controls, pond) => @set_off(pond, controls.steering)
    :ashore => @stroll(pond, controls.steering, seconds)
    :paddling(landing) => {
      @paddle(landing, seconds)
      if @seconds_to_slap() is some(wait) and wait < 1e-9 { return @slap() }  // But for rounding.
    }
    :sprinting => {
      @sprint(pond, controls, seconds)
      if @gait is :sprinting and @stride >= 1.0 { return @put_foot_down() }
    }
  }

  none
}

// Whether it was sprinting and still is, and has changed feet.
pub spec fn Lizard.has_strode_since(self, before: Lizard) -> Bool {
  before.gait is :sprinting and @gait is :sprinting and @stride_side != before.stride_side
}

// Whether it was paddling and still is, and has made one more slap.
pub spec fn Lizard.has_slapped_since(self, before: Lizard) -> Bool {
  before.is_dunked() and @is_dunked() and @slaps == before.slaps + 1
}

// Whether it slapped just if the next slap's time had come, to within a millionth of a second.
pub spec fn keeps_slap_time(earlier_slaps: Int, seconds_sunk: F64, has_slapped: Bool) -> Bool {
  due = [0.15, 0.3, 0.45].get(earlier_slaps) else return not has_slapped
  if has_slapped { seconds_sunk >= due - 1e-6 } else { not (seconds_sunk >= due) }
}

// How many feet come down before it's ashore, over any steps, whatever is pressed in each.
fn footfalls_in_paddle(sunk: Lizard, pond: Pond, steps: [(Controls, F64)]) -> Int {
  claim result <= 3

  var lizard = copy sunk, footfalls = 0
  for (controls, seconds) in steps {
    invariant footfalls <= (if lizard.is_dunked() { lizard.slaps } else { 3 })

    if not lizard.is_dunked() { break }
    if lizard.step(pond, controls, seconds) is not none { footfalls += 1 }
  }

  footfalls
}

pub proof fn slaps_three_times_at_most(lizard: Lizard, pond: Pond, steps: [(Controls, F64)]) {
  claim footfalls_in_paddle(lizard, pond, steps) <= 3
}

// A step's footfall and the lizard after it, but for whether it has been let go.
fn paddled(sunk: Lizard, pond: Pond, controls: Controls, seconds: F64) -> (Footfall?, Lizard) {
  var lizard = copy sunk
  footfall = lizard.step(pond, controls, seconds)
  (footfall, Lizard { ..lizard, can_set_off: true })
}

// Nothing that's pressed, now or earlier in the paddle, adds, moves or cancels a slap.
pub proof fn slaps_ignore_controls(lizard: Lizard, pond: Pond, controls: Controls, seconds: F64) {
  require lizard.is_dunked()
  claim identical(
    paddled(lizard, pond, controls, seconds),
    paddled(Lizard { ..lizard, can_set_off: true }, pond, Controls {}, seconds),
  )
}

// Whether a step of a millisecond or more closed the gap at a paddling pace, but for rounding.
pub spec fn has_gained_on(landing: Point, from: Point, to: Point, seconds: F64) -> Bool {
  if is_in_garden(from) and is_in_garden(landing) and 0.001 <= seconds <= 1.0 {
    distance(to, landing) <= distance(from, landing) - 135.0 * seconds + 0.01
  } else {
    true
  }
}

pub spec fn is_nearest_landing(pond: Pond, place: Point, landing: Point) -> Bool {
  (any number in 0..landing_count { identical(landing, landing_at(pond, number)) })
    and every number in 0..landing_count {
      not (distance(landing_at(pond, number), place) < distance(landing, place))
    }
}

// A press on land only sends it round the bank, since a finger can't point without pressing.
pub fn asks_for_dash(controls: Controls, pond: Pond) -> Bool {
  if controls.steering is :toward(target) and not pond.is_water(target) { return false }
  controls.is_sprinting
}

fn Lizard.put_foot_down(edit self) -> Footfall {
  @stride -= 1.0
  @is_on_first_stride = false
  @stride_side = @stride_side.other()
  Footfall { place: @foot(), heading: direction(@heading) }
}

// How long it is until the next slap, if there's one to come.
pub fn Lizard.seconds_to_slap(self) -> F64? {
  if not @is_dunked() { return none }
  (try slap_times.get(@slaps)) - @seconds_sunk
}

fn Lizard.slap(edit self) -> Footfall {
  @slaps += 1
  Footfall { place: @foot(), heading: direction(@heading), slapping_side: @side() }
}

// A dash's first foot always comes down on the water, wherever it's aimed.
fn Lizard.launch_heading(self, pond: Pond, steering: Steering) -> F64 {
  inward = angle_of(-@place)
  :toward(target) = steering else return inward
  slant = turn_between(inward, angle_of(target - @place)).clamp(-0.9, 0.9)
  for tenths in reverse 1..=10 {
    heading = inward + slant * F64(tenths) / 10.0
    if @would_clear_bank(pond, heading, stride_length) { return heading }
  }

  inward
}

fn Lizard.would_clear_bank(self, pond: Pond, heading: F64, run: F64) -> Bool {
  pond.room_at(@place + direction(heading) * run) >= first_stride_room
}

fn Lizard.set_off(edit self, pond: Pond, steering: Steering) {
  @heading = @launch_heading(pond, steering)
  @gait = :sprinting
  @speed = sprint_speed
  @stride = 0
  @is_on_first_stride = true
  @can_set_off = false
}

// Between dashes it walks round the bank, to wherever on land it's sent.
fn Lizard.stroll(edit self, pond: Pond, steering: Steering, seconds: F64) {
  bearing = pond.bearing_of(@place)
  furthest = stroll_rate * seconds
  swing = match steering {
    :turn(amount) => -amount * furthest * 0.6
    :toward(target) if pond.is_water(target) => 0.0
    :toward(target) => turn_between(bearing, pond.bearing_of(target)).clamp(-furthest, furthest)
  }

  next = perch_at(pond, bearing + swing)
  is_walking = swing.abs() > furthest * 0.1
  facing = if is_walking { angle_of(next - @place) } else { @launch_heading(pond, steering) }
  @face(facing, 3.0 * turn_rate * seconds)
  @speed = if is_walking { distance(@place, next) / seconds } else { 0.0 }
  @place = next
}

fn Lizard.sprint(edit self, pond: Pond, controls: Controls, seconds: F64) {
  if controls.is_sprinting { @can_set_off = false }  // A press after a stumble is this dash's too.
  @breath = max(@breath - seconds / breath_seconds, 0.0)
  effort = if controls.is_sprinting and @breath > 0.0 { acceleration } else { -drag }
  @speed = min(@speed + effort * seconds, sprint_speed)
  @steer(pond, controls.steering, seconds)

  room_before = pond.room_at(@place)
  @place += direction(@heading) * (@speed * seconds)
  @stride += @speed * seconds / stride_length

  room = pond.room_at(@place)
  is_too_slow = @speed < sinking_speed
  if room < min(room_before, -perch_distance) or (is_too_slow and room <= 0.0) {
    @climb_out()
  } else if is_too_slow {
    @gait = :paddling(nearest_landing(pond, @place))
    @seconds_sunk = 0
    @slaps = 0
  }
}

// On its first stride, it won't turn back onto the bank.
fn Lizard.steer(edit self, pond: Pond, steering: Steering, seconds: F64) {
  straight_on = @heading
  match steering {
    :turn(amount) => @heading += amount * turn_rate * seconds
    :toward(target) => @face(angle_of(target - @place), turn_rate * seconds)
  }

  to_footfall = (1.0 - @stride) * stride_length
  if @is_on_first_stride and not @would_clear_bank(pond, @heading, to_footfall) {
    @heading = straight_on
  }
}

fn landing_at(pond: Pond, number: Int) -> Point {
  perch_at(pond, tau * F64(number) / F64(landing_count))
}

fn nearest_landing(pond: Pond, place: Point) -> Point {
  claim is_nearest_landing(pond, place, result)

  var nearest = landing_at(pond, 0)
  for number in 1..landing_count {
    landing = landing_at(pond, number)
    if distance(landing, place) < distance(nearest, place) { nearest = landing }
  }

  nearest
}

fn Lizard.paddle(edit self, landing: Point, seconds: F64) {
  @seconds_sunk += seconds
  @speed = paddle_speed
  @face(angle_of(landing - @place), turn_rate * seconds)
  if distance(@place, landing) > paddle_speed * seconds {
    @place = moved_toward(@place, landing, paddle_speed * seconds)
  } else {
    @place = landing
    @climb_out()
  }
}

fn Lizard.climb_out(edit self) {
  @gait = :ashore
  @speed = 0
  @breath = 1
}

fn Lizard.face(edit self, angle: F64, furthest: F64) {
  @heading += turn_between(@heading, angle).clamp(-furthest, furthest)
}
