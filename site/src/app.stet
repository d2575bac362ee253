// The page. It finds a GPU, and then moves the swamp on and draws it at each frame.
import browser
import gpu
import graphics
import widgets/tooltips { Tooltips }
import ./controls { Controls }
import ./draw/scene
import ./fish_card { FishCard }
import ./life/specks
import ./life/swamp { Swamp }
import ./life/units { ticks_a_second }
import ./marker { Marker }
import ./press/heron_handle { HeronHandle }
import ./press/target { handle_at }
import ./readings { Readings }
import ./roll/name_tag { NameTag }
import ./roll/notices { Notices }
import ./roll/panel { Roll }
import ./roll/watch { Watch }
import ./rules/diver { Diver }
import ./session
import ./taps

// Whatever the viewer does, a fish is made only to stock the swamp or to replace one that's caught,
// and it breathes and moves only in a tick of the whole swamp.
claim never uses Diver.new except [Swamp.new, Swamp.land_strike]
claim never uses Diver.tick except [Swamp.tick]

// The roll misses no tick, whether it's open or closed.
claim never uses Swamp.tick except [Watch.tick]

// All spray comes from a splash, which knows about leaves.
claim never uses specks.drop except [Swamp.splash]

// A hidden tab gets no frames, so the swamp makes up no more than this when it's shown again.
const most_ticks_a_frame = 15

var screen: HTMLCanvasElement? = none
var has_gpu: Bool? = none

// A browser may take its GPU away, as after a long sleep, and then have none for a while.
task find_gpu {
  loop {
    @has_gpu = await gpu.start()
    if @has_gpu == true {
      await gpu.lost()
      @has_gpu = none
    }

    await sleep(2s)
  }
}

task play {
  run while @has_gpu == true and @screen is some(canvas)

  // Starting half a tick ahead keeps a frame that's slightly early from getting no tick at all.
  var last_frame = await Window.next_frame(), ticks_owed = 0.5
  loop {
    now = await Window.next_frame()
    ticks_owed += (now - last_frame) / 1000.0 * F64(ticks_a_second)
    last_frame = now

    graphics.resize_to_display(canvas, most_pixels: 2_500_000)
    session.fit(F32(max(canvas.width, 1)) / F32(max(canvas.height, 1)))
    if not session.is_paused {
      session.advance(ticks_owed.to_int_clamped(0, most_ticks_a_frame))
    }

    ticks_owed -= ticks_owed.floor()
    session.measure_handle()
    scene.draw(session.swamp, session.watch, canvas)
  }
}

view Page() {
  <main class="dark" on.mount={taps.listen()} on.keydown={controls.hear_key(event)}>
    <canvas
      role="img"
      aria-label="A swamp, where companies of bronze fish rush to the surface for air."
      class.can-grip={session.can_grip}
      class.gripping={session.swamp.viewer.grips.size > 0 or session.is_leading}
      on.mount={@screen = element}
      on.pointerdown={session.pointer_down(event)}
      on.pointermove={session.pointer_move(event)}
      on.pointerup={session.release(event.id)}
      on.pointercancel={session.release(event.id)}
    ></canvas>
    if session.watch.chosen_row is some(:company(rhythm)) { <NameTag company={rhythm}/> }
    if session.handle is :shown(_) {
      <HeronHandle at={handle_at(session.swamp)} camera={session.camera}/>
    }
    <Marker/>
    <div class="bar">
      <header>
        <h1>"All Up for Air"</h1>
        if marker.has_focus {
          <p>"The arrow keys move the ring. Space touches, holds and leads."</p>
        } else {
          <p>
            "Drag the heron. Touch the surface for a leaf, or a fish to follow it. "
            "Drag a fish to lead it."
          </p>
        }
      </header>
      <Controls/>
      <Readings/>
    </div>
    if controls.shows_roll { <Roll/> }
    if session.swamp.followed_fish() is some(fish) {
      <FishCard
        fish={fish}
        is_led={session.is_leading}
        company={session.watch.company_name(session.swamp, fish)}
        on.close={session.stop_following()}
      />
    }
    <Notices class="news"/>
    <Tooltips/>
    if @has_gpu == false {
      <p class="notice" role="alert">"This page needs a browser with WebGPU."</p>
    }
  </main>
}
