// The controls under the chart at night, for playing the swarm's journey.
import icons { Icon }
import ../night
import ../rules/bay { Bay }
import ../rules/tide { last_tick }
import ./slider { Slider }

pub view Player(bay: Bay) {
  time = night.time
  caught = bay.swarm.count(track => track.fate == :caught and track.end_tick() <= night.whole_tick)

  <section class="panel player" aria-label="The swarm's journey">
    <button on.click={night.toggle_playing()}>
      if night.is_playing {
        <Icon name={icons.pause}/>"Pause"
      } else if night.whole_tick == last_tick {
        <Icon name={icons.rotate_ccw}/>"Replay"
      } else {
        <Icon name={icons.play}/>"Play"
      }
    </button>
    <p class="clock">"Tide {time.tide}, hour {time.hour}, {tide.stage_name(time.hour)}"</p>
    <p class="caught">"{caught} of {bay.swarm.size} at the intake"</p>
    <Slider
      class="time"
      aria-label="Time"
      min="0"
      max={last_tick}
      position={night.whole_tick}
      on.slide={night.skip_to(value)}
    />
    <small class="key muted">
      if night.compared is some(cove) and cove != bay.nursery {
        "The amber jellyfish are the trial release from {bay.coves[cove].name}."
      } else {
        "Choose another cove to see where its jellyfish would have gone."
      }
    </small>
  </section>
}
