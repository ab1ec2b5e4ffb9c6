// The line above the board, which says how to use the tool in hand, or what has just gone wrong.
import browser
import ./refusals { Refusal }

// The part of the window that's on the screen after a pinch, which a style sheet can't see.
data Zoom { left: F64 = 0.0, top: F64 = 0.0, scale: F64 = 1.0 }

var zoom = Zoom {}

task follow_pinches {
  if not Window.matches_media("(any-pointer: coarse)") { return }

  viewport = window.visual_viewport else return
  viewport.on_resize(_ => measure(viewport))
  viewport.on_scroll(_ => measure(viewport))
  measure(viewport)
}

fn measure(viewport: VisualViewport) {
  seen = Zoom { left: viewport.offset_left, top: viewport.offset_top, scale: viewport.scale }
  @zoom = if seen.scale > 1.0 { seen } else { Zoom {} }
}

pub view Advice(text: Str, refusal: Refusal?, has_cleared: Bool = false) {
  <div
    class="line"
    class.pinned={refusal is not none or has_cleared}
    class.zoomed={@zoom.scale > 1.0}
  >
    <p class="advice">{text}</p>
    <div
      class="alerts"
      style.transform="translate({@zoom.left}px, {@zoom.top}px) scale({1.0 / @zoom.scale})"
    >
      if refusal is some(reason) { <p class="advice refused" role="alert">{reason.text}</p> }
      if has_cleared {
        <p class="advice cleared" role="alert">
          "Editing cleared the changes, stars and fix. Undo brings them back."
        </p>
      }
    </div>
  </div>
}
