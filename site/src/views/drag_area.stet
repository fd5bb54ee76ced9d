// An area that drags a choice, following one pointer at a time. The drag is abandoned by Escape, or
// when the browser takes the pointer away, as it does to scroll.
import ../drags { Choice }

pub view DragArea(
  choice: Choice,
  children: view(),
  on.begin: PointerEvent,
  on.follow: PointerEvent,
  ...div,
) {
  var pointer: Int? = none

  fn begin(event: PointerEvent) {
    if event.button != 0 or @pointer is not none { return }
    @pointer = event.id
    drags.begin(choice)
    on.begin(event)
    on.follow(event)
  }

  fn finish() {
    @pointer = none
    drags.finish(choice)
  }

  fn abandon() {
    @pointer = none
    drags.abandon(choice)
  }

  task abandon_on_escape {
    run while @pointer is not none

    await Window.wait_for_key("Escape")
    abandon()
  }

  // A button that's let go in another window is never reported.
  task finish_on_blur {
    run while @pointer is not none

    await Window.wait_for(["blur"])
    finish()
  }

  <div
    on.pointerdown={begin(event)}
    on.pointermove={if @pointer == event.id { on.follow(event) }}
    on.pointerup={if @pointer == event.id { finish() }}
    on.pointercancel={if @pointer == event.id { abandon() }}
    ...
  >
    children()
  </div>
}
