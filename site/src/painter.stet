// Draws the world, from far to near.
import browser
import graphics { Frame }
import shading
import ./carved/friezes { Frieze }
import ./rules/carvings { Carving }
import ./scenery/backdrop
import ./world { World }

// This holds what's kept on the GPU from frame to frame.
pub type Painter { friezes: List<Frieze> }

pub fn Painter.new() -> Painter {
  Painter { friezes: Carving.all.map(carving => Frieze(carving)) }
}

pub fn Painter.draw(self, world: World, canvas: HTMLCanvasElement) {
  frame = Frame(canvas)
  (scene, view) = (world.scene(frame.height), world.camera.view())
  frame.render_to_screen(shading.black, (edit pass) => {
    pass.camera = view
    pass.fill(pixel => backdrop.color_at(pixel.position_2d(), scene))
    for frieze in @friezes { frieze.draw(edit pass, scene) }
  })
}
