// An area that follows one pointer at a time. Each drag is either finished or abandoned. It's
// abandoned by Escape, or when the browser takes the pointer away, as it does to scroll.
pub view DragArea(
  children: view(),
  on.begin: PointerEvent,
  on.follow: PointerEvent,
  on.finish,
  on.abandon,
  ...div,
) {
  var pointer: Int? = none

  fn begin(event: PointerEvent) {
    if event.button != 0 or @pointer is not none { return }
    @pointer = event.id
    on.begin(event)
    on.follow(event)
  }

  fn finish() {
    @pointer = none
    on.finish()
  }

  fn abandon() {
    @pointer = none
    on.abandon()
  }

  task abandon_on_escape {
    run while @pointer is not none

    await Window.wait_for_key("Escape")
    abandon()
  }

  // A button that's let go in another window is never reported.
  task finish_on_blur {
    run while @pointer is not none

    await Window.wait_for(["blur"])
    finish()
  }

  <div
    on.pointerdown={begin(event)}
    on.pointermove={if @pointer == event.id { on.follow(event) }}
    on.pointerup={if @pointer == event.id { finish() }}
    on.pointercancel={if @pointer == event.id { abandon() }}
    ...
  >
    children()
  </div>
}
