// The moving picture of one oasis.
import browser
import vectors { vec2 }
import ../rules/grid { Square }
import ../rules/oasis { Oasis }
import ../rules/pools { is_calm }
import ./brush { Pen }
import ./easel { Easel }
import ./figures { paint_animal, paint_fish, paint_ripples }
import ./forecast { Forecast, paint_hint }
import ./geometry { Point, ease, turned }
import ./mood { Mood, paint_glint, paint_lily, paint_quarrel, paint_spark }
import ./motion { Motion }
import ./rain { paint_rain }
import ./trip { Pose, Trip }

// A motion that began this many seconds ago is over.
const long_ago = 60.0

// `time` is the page's clock, and `began` is when the latest motion started, both in seconds.
pub type Scene {
  motion: Motion,
  last_mood: Mood,
  mood: Mood,
  forecast: Forecast? = none,
  time: F64 = 0.0,
  began: F64 = -long_ago,
}
  // Neither the forecast nor the calm water is left over from another week.
  claim if @forecast is some(forecast) { forecast.is_true_of(@motion.after) }
  claim every square: Square { @mood.calm.has(square) == is_calm(@motion.after, square) }

pub fn Scene.new(oasis: Oasis) -> Scene {
  claim result.motion.after == oasis

  Scene { motion: Motion.between(oasis, oasis), last_mood: Mood.of(oasis), mood: Mood.of(oasis) }
}

// A still scene stops its clock, and shows each change as if it were over.
pub fn Scene.follow(edit self, oasis: Oasis, now: F64, is_still: Bool = false) {
  claim @motion.after == oasis

  if oasis != @motion.after {
    @motion = Motion.between(@motion.after, oasis)
    @last_mood = replace(edit @mood, Mood.of(oasis))
    @forecast = none
    @began = now
  }

  @time = if is_still { 0.0 } else { now }
  if is_still { @began = -long_ago }
}

pub fn Scene.aim_at(edit self, square: Square?) {
  claim @forecast?.square == square and @motion.after == old @motion.after

  if square != @forecast?.square { @forecast = square.map(it => Forecast.of(@motion.after, it)) }
}

fn Scene.elapsed(self) -> F64 { @time - @began }

pub fn Scene.paint(self, edit easel: Easel, hint: Square?, is_raining: Bool) {
  pen = easel.begin_frame(@motion.backdrop_at(@elapsed()))
  @paint_quarrels(pen, line => paint_quarrel(pen, line, @time))
  if @forecast is some(forecast) { forecast.paint_below(pen) }
  for index, swim in @motion.swims { paint_fish(pen, @fish_pose(swim, index), @own_time(index)) }
  @paint_surface(pen)
  if hint is some(square) { paint_hint(pen, square, @time) }
  @paint_animals(pen)
  @paint_quarrels(
    pen,
    line => for end in [line[0], line[line.size - 1]] { paint_spark(pen, end, @time) },
  )
  if @forecast is some(forecast) { forecast.paint_above(pen, @time) }
  if is_raining { paint_rain(pen, ease(0.8, 3.0, @elapsed()), @time) }
}

// How far something has faded in, from 0 to 1. What's new waits until everyone has settled.
fn Scene.presence(self, was_there: Bool, is_there: Bool) -> F64 {
  if was_there and is_there { return 1.0 }
  if was_there { return 1.0 - ease(0.0, 0.3, @elapsed()) }
  if is_there { ease(@motion.end() - 0.1, @motion.end() + 0.4, @elapsed()) } else { 0.0 }
}

fn Scene.paint_surface(self, pen: Pen) {
  for square, ground in @motion.after.terrain {
    if not ground.is_water { continue }
    paint_glint(pen, square, @time)
    paint_lily(pen, square, @presence(@last_mood.calm.has(square), @mood.calm.has(square)), @time)
  }
}

// Paints something for each quarrel, fading out those that have just ended.
fn Scene.paint_quarrels(self, pen: Pen, paint_one: fn([Point])) {
  ended = @last_mood.quarrels.filter(quarrel => not @mood.quarrels.has(quarrel))
  for quarrel in ended + @mood.quarrels {
    pen.global_alpha = @presence(@last_mood.quarrels.has(quarrel), @mood.quarrels.has(quarrel))
    paint_one(quarrel)
  }

  pen.global_alpha = 1
}

// Each creature keeps its own time, so that they don't all move together.
fn Scene.own_time(self, index: Int) -> F64 { @time + F64(index) * 2.6 }

// A fish circles the middle of its square, which also spreads out those that share one.
fn Scene.fish_pose(self, swim: Trip, index: Int) -> Pose {
  angle = @own_time(index) * 0.8
  pose = swim.pose_at(@elapsed())
  haste = if swim.route.size > 1 {
    ease(0.0, 0.12, @elapsed()) - ease(swim.end() - 0.1, swim.end() + 0.4, @elapsed())
  } else {
    0.0
  }

  Pose {
    position: pose.position + vec2(angle.cos(), angle.sin()) * 17.0,
    heading: turned(angle, pose.heading, haste),
    is_moving: pose.is_moving,
  }
}

fn Scene.paint_animals(self, pen: Pen) {
  for index, walk in @motion.walks {
    pose = walk.pose_at(@elapsed())
    if @elapsed() > walk.end() { paint_ripples(pen, pose, @own_time(index)) }
    paint_animal(pen, @motion.after.animals[index].species, pose, @own_time(index))
  }
}
