// A canvas in an eyepiece, which is painted afresh as the eye moves.
import browser
import ../mast
import ../paint/eyepiece {
  outlines_of, paint_outlines, paint_shimmering, paint_still, uncover_pole,
}
import ../paint/plate { Shot, expose }
import ../paint/surface { Extent, fresh_pen }
import ../rules/scene { Scene }
import ./controls { FittedCanvas }

// A tracing is the outline of a scene's landmark, to lay over the telescope.
pub type Content = blank | still(Shot) | shimmering(Shot) | tracing(Scene)

pub view EyepieceCanvas(id: Literal, label: Str, content: Content) {
  var measured = Extent {}

  // A ride traces every row again for each frame, so it does without a sharp screen's extra rows.
  live extent = if mast.is_riding { Extent { ..@measured, density: 1.0 } } else { @measured }

  task paint {
    restart on @extent, content, mast.eye_height

    pen = fresh_pen(id, @extent) else return
    match content {
      :blank => {}
      :still(shot) => paint_still(pen, expose(shot, mast.eye_height, @extent), @extent)
      :shimmering(shot) => await shimmer(pen, expose(shot, mast.eye_height, @extent), @extent)
      :tracing(scene) => {
        paint_outlines(pen, outlines_of(scene, mast.eye_height, @extent))
        if scene.pole is not none { uncover_pole(pen, @extent) }
      }
    }
  }

  <FittedCanvas id={id} aria-label={label} extent={edit @measured}/>
}

fn shimmer(pen: CanvasRenderingContext2D, plate: OffscreenCanvas, extent: Extent) {
  paint_still(pen, plate, extent)
  while not Window.matches_media("(prefers-reduced-motion: reduce)") {
    now = await Window.next_frame()
    paint_shimmering(pen, plate, extent, now / 1000.0)
  }
}
