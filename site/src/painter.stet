// Draws the world, from far to near. What stands above the water is drawn twice by the same code:
// once for the water to reflect, and once for the viewer.
import browser
import graphics { Frame, RenderPass, Texture }
import shading { Camera2d, black, transparent }
import ./carved/friezes { Frieze }
import ./life/creatures
import ./life/festivals
import ./life/figures
import ./life/trees { Grove }
import ./rules/carvings { Carving }
import ./scene { Scene }
import ./scenery/backdrop
import ./scenery/pavilions
import ./scenery/rain
import ./scenery/soil { Seepage }
import ./scenery/stains
import ./scenery/water
import ./world { World }

// This holds what's kept on the GPU from frame to frame.
pub type Painter { friezes: List<Frieze> }

pub fn Painter.new() -> Painter {
  Painter { friezes: Carving.all.map(carving => Frieze(carving)) }
}

pub fn Painter.draw(self, world: World, canvas: HTMLCanvasElement) {
  var frame = Frame(canvas)
  (scene, view) = (world.scene(frame.height), world.camera.view())
  mirror = @render_mirror(edit frame, world, scene, view)
  frame.render_to_screen(black, (edit pass) => {
    pass.camera = view
    backdrop.draw_soil(edit pass, Seepage(world.timeline), scene)
    @draw_dry_things(edit pass, world, scene)
    water.draw_depths(edit pass, scene)
    @draw_creatures(edit pass, world, scene, underwater: true)
    water.draw_reflection(edit pass, scene, mirror, world.ripples)
    rain.draw(edit pass, scene)
  })
}

// Only the rows that the water will read are drawn.
fn Painter.render_mirror(
  self,
  edit frame: Frame,
  world: World,
  scene: Scene,
  view: Camera2d,
) -> Texture {
  (width, height) = (frame.width, frame.height)
  waterline = (view.top_left.y - scene.level) / scene.pixel
  top = (waterline - 2).to_int_clamped(0, height)
  bottom = (waterline + water.mirror_depth / scene.pixel).to_int_clamped(top, height)
  frame.render_to_texture(width, height, transparent, (edit pass) => {
    pass.camera = water.mirrored(view, scene.level)
    pass.set_scissor(0, top, width, bottom - top)
    @draw_dry_things(edit pass, world, scene)
  })
}

fn Painter.draw_dry_things(self, edit pass: RenderPass, world: World, scene: Scene) {
  backdrop.draw_land(edit pass, scene)
  festivals.draw_kites(edit pass, scene)
  Grove(world.trees(), scene).draw(edit pass, scene)
  pavilions.draw(edit pass, scene)
  backdrop.draw_stonework(edit pass, scene)
  for frieze in @friezes { frieze.draw(edit pass, scene) }
  stains.draw(edit pass, world.timeline.marks, scene)
  walkers = world.neighbours.map(neighbour => figures.walking(neighbour, scene.years))
  figures.draw(edit pass, figures.sitting(scene) + figures.passing(scene) + walkers, scene)
  festivals.draw_lamps(edit pass, scene)
  @draw_creatures(edit pass, world, scene)
}

fn Painter.draw_creatures(
  self,
  edit pass: RenderPass,
  world: World,
  scene: Scene,
  underwater: Bool = false,
) {
  for frieze in @friezes {
    if creatures.swims(frieze.carving) != underwater { continue }
    creatures.draw(edit pass, frieze, F32(world.awake[Int(frieze.carving)]), scene)
  }
}
