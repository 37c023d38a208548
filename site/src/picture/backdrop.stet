// The parts of the picture that are slow to paint, kept on hidden canvases until they're stale.
import browser
import ../rules/levels { Level }
import ./brush { Brush }
import ./camera { Camera }
import ./courtyard { paint_courtyard }
import ./tiles { paint_tiles }
import ./water { pattern_of }

// When the browser's graphics restart, a canvas comes back blank. A listener hears of that, and can
// only say so in a var.
var is_wiped = false

// What a backdrop shows. `density` is the canvas's dots to a pixel.
pub data Setting { level: Level, camera: Camera, density: F64 }

// `lit_tiles` is a paint that shows `lit`.
pub data Backdrop {
  setting: Setting,
  courtyard: HTMLCanvasElement,
  lit: HTMLCanvasElement,
  lit_tiles: CanvasPattern,
}

// `stage` is the canvas that it's going to be shown on.
pub fn Backdrop.new(stage: HTMLCanvasElement, setting: Setting) -> Backdrop {
  (courtyard, lit) = (document.create_element("canvas"), document.create_element("canvas"))
  for canvas in [stage, courtyard, lit] { note_wipes_of(canvas) }
  painted(setting, courtyard, lit)
}

fn note_wipes_of(canvas: HTMLCanvasElement) { canvas.on_contextrestored(_ => @is_wiped = true) }

// Paints it again if the setting has changed, or the browser has wiped it.
pub fn refresh(edit backdrop: Backdrop, setting: Setting) {
  if backdrop.setting == setting and not @is_wiped { return }
  @is_wiped = false
  backdrop = painted(setting, backdrop.courtyard, backdrop.lit)
}

fn painted(setting: Setting, courtyard: HTMLCanvasElement, lit: HTMLCanvasElement) -> Backdrop {
  paint_courtyard(brush_on_blank(courtyard, setting), setting.level)
  brush = brush_on_blank(lit, setting)
  paint_tiles(brush, setting.level, is_lit: true)
  Backdrop { setting, courtyard, lit, lit_tiles: pattern_of(lit, brush) }
}

// Sizing a canvas also clears it.
fn brush_on_blank(canvas: HTMLCanvasElement, setting: Setting) -> Brush {
  dots = setting.camera.size * setting.density
  canvas.width = dots.x.ceil()
  canvas.height = dots.y.ceil()
  Brush(canvas, setting.camera)
}
