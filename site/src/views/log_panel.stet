// The intake's log, as a grid with a row for each tide and a column for each hour.
import ../rules/intake_log { IntakeLog, clog_hours, clog_tides }
import ../rules/reports { News }
import ../drawing/arrivals { Arrival, tile_height, tile_width }
import ../drawing/plot { float_colors }
import ../rules/tide { TideTime, hours_per_tide, tide_count }

const left = 40
const top = 18
const hour_width = 22
const tide_height = 17

fn x_of(hour: Int) -> Int { left + hour * hour_width }
fn y_of(tide_number: Int) -> Int { top + (tide_number - 1) * tide_height }

pub view LogPanel(log: IntakeLog, floats: [News?], now: TideTime?) {
  clog = log.clog
  counts = log.tally().map((time, count) => (time, count))
  times = floats.map(news => if news is some(:arrived(time)) { some(time) } else { none })
  arrived =
    List.filled_by(times.size, float => Arrival.of(times, float)).filter_map(arrival => arrival)

  <section class="panel">
    <h2>"The intake's log"</h2>
    <p class="clue">
      "Most of the swarm hit the screens within "
      <strong>"hours {clog.first_hour}–{clog.last_hour()}"</strong>
      " of "
      <strong>"tides {clog.first_tide}–{clog.last_tide()}"</strong>
      ". Which cove's water gets there then?"
    </p>
    <svg viewBox="0 0 308 204" role="group" aria-label="Jellyfish at the intake, by tide and hour">
      <g aria-hidden="true"><Ruling/></g>
      <rect
        class="clog"
        x={x_of(clog.first_hour)}
        y={y_of(clog.first_tide)}
        width={clog_hours * hour_width}
        height={clog_tides * tide_height}
        rx="4"
      />
      // Tab goes through the bubbles in this order.
      for (time, count) in counts.sorted_by(((time, _)) => (time.tide, time.hour)) key time {
        <InCell time={time}><Bubble time={time} count={count}/></InCell>
      }
      if now is some(time) {
        <rect
          class="now"
          x={x_of(time.hour)}
          y={y_of(time.tide)}
          width={hour_width}
          height={tide_height}
          rx="3"
        />
      }
      // Tiles come last, since a diamond's tip reaches into the next row, where it could hide one.
      for arrival in arrived.sorted_by(arrival => arrival.sharing) key arrival.float {
        <InCell time={arrival.time}><Mark arrival={arrival}/></InCell>
      }
    </svg>
  </section>
}

view Bubble(time: TideTime, count: Int) {
  words = "Tide {time.tide}, hour {time.hour}: {count} jellyfish"

  <circle
    class="jellyfish"
    r={bubble_radius(count)}
    role="img"
    tabindex="0"
    aria-label={words}
    data-tip={words}
  />
}

fn bubble_radius(count: Int) -> F64 { 0.6 + 0.75 * F64(count).sqrt() }

view InCell(time: TideTime, children: view()) {
  (x, y) = (x_of(time.hour) + hour_width / 2, F64(y_of(time.tide)) + F64(tide_height) / 2.0)

  <g transform="translate({x} {y})">children()</g>
}

view Mark(arrival: Arrival) {
  (x, y) = arrival.offset()
  color = float_colors[arrival.float]

  <g class="arrival" aria-hidden="true">
    if arrival.sharing == 1 {
      <path d="M0 -10 10 0 0 10 -10 0Z" style.fill={color}/>
    } else {
      <rect
        x={x - F64(tile_width) / 2.0}
        y={y - F64(tile_height) / 2.0}
        width={tile_width}
        height={tile_height}
        style.fill={color}
      />
    }
    <text x={x} y={y + 3.7} text-anchor="middle">"{arrival.float + 1}"</text>
  </g>
}

view Ruling() {
  for number in 1..=tide_count {
    <rect
      class="ruled"
      class.odd={number % 2 == 1}
      x={left}
      y={y_of(number)}
      width={hours_per_tide * hour_width}
      height={tide_height}
    />
    <text x={left - 6} y={y_of(number) + 12} text-anchor="end">
      if number == 1 { "tide 1" } else { "{number}" }
    </text>
  }
  <text x={left - 6} y="11" text-anchor="end">"hour"</text>
  for hour in 0..hours_per_tide {
    <text x={x_of(hour) + hour_width / 2} y="11" text-anchor="middle">"{hour}"</text>
  }
  <text x={x_of(3)} y="201" text-anchor="middle">"ebb"</text>
  <text x={x_of(9)} y="201" text-anchor="middle">"flood"</text>
  <line x1={x_of(6)} x2={x_of(6)} y1={top} y2="202"/>
}
