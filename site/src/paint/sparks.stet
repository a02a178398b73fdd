// The burst of sparks where a signal runs off the end of a broken line.
import gpu
import graphics { RenderPass }
import math { tau }
import shading { Quad, Rgb, Vec2, direction, random, transparent, vec2, white }
import ../world/outlines { stick }
import ./palette { Scene, coat }
import ./streaks { Streak }

const lifetime_ticks: F32 = 50

data Spark { from: Vec2, to: Vec2, half_width: F32, color: Rgb }

pub fn draw(edit pass: RenderPass, streaks: [Streak], scene: Scene) {
  pass.draw_quads(
    gpu.Buffer.of(streaks.filter(is_bursting).flat_map(burst)),
    :premultiplied,
    spark => Quad.stroke(spark.from, spark.to, spark.half_width + scene.pixel),
    (pixel, spark) => {
      distance = stick(pixel.position_2d(), spark.from, spark.to, spark.half_width)
      coat(transparent, spark.color, scene.cover(distance))
    },
  )
}

fn is_bursting(streak: Streak) -> Bool {
  streak.end < 1 and 0 < streak.ticks_over() < lifetime_ticks
}

// A broad echo has more to spill than a thin call.
fn burst(streak: Streak) -> List<Spark> {
  age = streak.ticks_over() / lifetime_ticks
  List.filled_by((12 + streak.half_width * 3).to_int_clamped(0, 100), k => {
    fling = direction(random(k) * tau) * ((0.3 + random(k + 100)) * (24 + streak.half_width * 2))
    Spark {
      from: streak.head() + thrown(fling, age * 0.75),
      to: streak.head() + thrown(fling, age),
      half_width: 1.4 * (1 - age),
      color: white.mix(streak.color, age.sqrt()),
    }
  })
}

// A spark slows as it flies, and falls a little.
fn thrown(fling: Vec2, age: F32) -> Vec2 { fling * (age * (2 - age)) + vec2(0, 16 * age * age) }
