// Draws the world, from far to near.
import browser
import graphics { Frame }
import shading
import ./scenery/backdrop
import ./world { World }

pub fn draw(world: World, canvas: HTMLCanvasElement) {
  frame = Frame(canvas)
  (scene, view) = (world.scene(frame.height), world.camera.view())
  frame.render_to_screen(shading.black, (edit pass) => {
    pass.camera = view
    pass.fill(pixel => backdrop.color_at(pixel.position_2d(), scene))
  })
}
