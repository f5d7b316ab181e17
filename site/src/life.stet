// The strollers on the paths, and the goldfish in the water.
import ./path
import ./route { Pose, Route }
import ./scene
import ./yard

const most_strollers = 24
const most_stocked_channels = 12
const fish_in_a_channel = 3

table Robe | color: Literal {
  madder   | "#c22f4a"
  indigo   | "#2f4bb0"
  jade     | "#12806a"
  plum     | "#8a3a9c"
}

var seconds = 0.0

task keep_time {
  var last_frame = await Window.next_frame()
  loop {
    now = await Window.next_frame()
    while Window.matches_media("(prefers-reduced-motion: reduce)") { await sleep(1s) }

    // A hidden tab gets no frames, so a long gap counts as a short one.
    @seconds += min(now - last_frame, 250.0) / 1000.0
    last_frame = now
  }
}

// `head_start` is a share of the route's length, and keeps everyone from setting off together.
fn pose_now(route: Route, speed: F64, head_start: F64) -> Pose {
  route.pose_after(head_start * route.length() + speed * @seconds)
}

pub view Life() {
  live walks =
    route.longest(scene.ribbons, yard.wall, min(yard.court.tiles.size / 4 + 2, most_strollers))
  live streams = route.longest(scene.ribbons, yard.wall, most_stocked_channels, of_water: true)

  for number, walk in @walks key number { <Stroller walk={walk} number={number}/> }
  for number, stream in @streams key number {
    for place in 0..fish_in_a_channel {
      <Fish stream={stream} head_start={F64(place) / F64(fish_in_a_channel) + F64(number) * 0.13}/>
    }
  }
}

// As in a Persian miniature, the garden is seen from above and the people from the side.
view Stroller(walk: Route, number: Int) {
  pose = pose_now(walk, 20.0 + F64(number % 5) * 2.5, 0.3 + F64(number) * 0.618)
  sway = 4.0 * (@seconds * 5.0 + F64(number)).sin()

  <g
    class="stroller"
    transform="translate({path.pair(pose.at)}) rotate({path.number(sway)})"
    opacity={0.25 + 0.75 * pose.opacity}
    stroke="#1d1020"
    stroke-width="1.4"
  >
    <ellipse cy="2" rx="10" ry="4" fill="#1d102055" stroke="none"/>
    <path d="M-9 1Q-8 -24 0 -24Q8 -24 9 1Q0 5 -9 1Z" fill={Robe.all[number % Robe.all.size].color}/>
    <path d="M-7 -11H7" stroke="#f0b840" stroke-width="2.5"/>
    <circle cy="-27" r="5" fill="#e8b58a"/>
    <ellipse cy="-32" rx="6.5" ry="4" fill={if number % 3 == 0 { "#33201a" } else { "#fffaf0" }}/>
  </g>
}

view Fish(stream: Route, head_start: F64) {
  pose = pose_now(stream, 38.0, head_start)

  <path
    class="fish"
    d="M12 0Q4 -8 -6 -1L-13 -5L-11 0L-13 5L-6 1Q4 8 12 0Z"
    fill="#ff6a1f"
    transform={path.placement(pose.at, pose.facing)}
    opacity={pose.opacity}
  />
}
