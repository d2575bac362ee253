// Draws a frame, from far to near.
import browser
import graphics { Frame, RenderPass }
import shading { transparent }
import ../life/swamp { Swamp }
import ../roll/watch { Watch }
import ../rules/warmth { coolest, warmest }
import ./depths
import ./film
import ./fish_art
import ./forest
import ./heron_art
import ./leaf_art
import ./light { Light }
import ./lineup { Lineup }
import ./speck_art
import ./spotlight
import ./stage
import ./surface
import ./thread
import ./weeds

pub fn draw(swamp: Swamp, watch: Watch, canvas: HTMLCanvasElement) {
  var frame = Frame(canvas)
  camera = stage.camera_for(F32(frame.width) / F32(frame.height))
  heat = F32(swamp.warmth - coolest) / F32(warmest - coolest)
  light = Light(camera, frame.height, swamp.seconds(), heat)

  trees = frame.render_to_texture(frame.width, frame.height, transparent, (edit pass) => {
    pass.camera = camera
    pass.fill(pixel => forest.color_at(pixel.position_2d(), light))
  })

  waves = frame.render_to_texture(frame.width, frame.height, transparent, (edit pass) => {
    pass.camera = camera
    surface.draw_waves(edit pass, swamp.rings)
  })

  picture = frame.render_to_texture(frame.width, frame.height, transparent, (edit pass) => {
    pass.camera = camera
    draw_under_water(edit pass, swamp, Lineup(swamp, watch), light)
    pass.fill_with_alpha(
      :premultiplied,
      pixel => surface.color_at(pixel.position_2d(), trees, waves, light),
    )
    leaf_art.draw(edit pass, swamp.leaves.all, light)
    heron_art.draw(edit pass, swamp.heron, light)
    speck_art.draw(edit pass, swamp.specks, light)
    speck_art.draw_fireflies(edit pass, light)
    if swamp.viewer.lead() is some(lead) {
      thread.draw(edit pass, swamp.school.fish[lead.fish].seen_at(), lead.pointer, light)
    }
  })

  film.develop(frame, picture)
}

fn draw_under_water(edit pass: RenderPass, swamp: Swamp, lineup: Lineup, light: Light) {
  pass.fill(pixel => depths.color_at(pixel.position_2d(), light))
  weeds.draw(edit pass, :far, light)
  weeds.draw(edit pass, :middle, light)
  speck_art.draw_motes(edit pass, light)
  leaf_art.draw_shade(edit pass, swamp.leaves.all)
  fish_art.draw(edit pass, lineup.school(), light)
  weeds.draw(edit pass, :near, light)
  if lineup.spotlit() is some(fish) {
    spotlight.draw(edit pass, fish.at, light)
    fish_art.draw(edit pass, [fish], light)
  }
}
