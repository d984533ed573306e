// A picture of a blend. Each grower's column is as wide as their plants and as tall as their seeds
// per plant, so its area is their seeds, and an even blend is level.
import ../../share/reading_order { isolated }
import ../../src/desk { Line }
import ./lines { portions_of, seeds_drawn }

pub view BlendChart(lines: List<Line>) {
  live columns =
    lines.sorted_by(line => (-line.harvest.seeds * 1_000 / line.harvest.plants, line.name[..]))
  live level = highest_draw(lines)

  <figure>
    <div
      class="chart"
      role="img"
      aria-label="Seeds per plant from each grower, as in the table of returns"
    >
      for line in @columns { <Column line={line} level={@level}/> }
    </div>
    <figcaption class="muted">
      <span class="key"><i class="drawn"></i>"For the library"</span>
      <span class="key"><i class="kept"></i>"Kept"</span>
      <span class="key"><i class="shortage"></i>"Short"</span>
      <span>
        "Width is plants, and height is seeds per plant. Level green means that every plant counts equally."
      </span>
    </figcaption>
  </figure>
}

// The highest draw comes this far up the chart, which leaves room for some of what's kept.
const level_percent = 70.0

// A shortage is at least this tall, so that it shows even on top of the highest draw.
const least_shortage_percent = 4.0

view Column(line: Line, level: F64) {
  live drawn = per_plant(seeds_drawn(line), line)
  live drawn_percent = @drawn / level * level_percent
  live saved_percent = per_plant(line.harvest.seeds, line) / level * level_percent
  live is_short = portions_of(line).spare() == 0

  // The bars rise from behind one another. What a short grower holds back would hide their
  // shortage, so it stands on top of that instead.
  live short_percent = if @is_short {
    max(level_percent, @drawn_percent + least_shortage_percent).round()
  } else {
    0.0
  }

  live kept_percent = if @is_short { @saved_percent - @drawn_percent } else { @saved_percent }
  live room_percent = 100.0 - @short_percent

  <div
    class="column"
    style.flex-grow={line.harvest.plants}
    data-tip="{isolated(line.name)}: {@drawn.to_fixed(1)} seeds per plant"
  >
    <div class="bars">
      if @is_short {
        <div class="shortage" style.height="{@short_percent}%"></div>
      }
      <div
        class="kept"
        class.cut-off={@kept_percent > @room_percent}
        style.bottom="{@short_percent}%"
        style.height="{min(@kept_percent, @room_percent).round()}%"
      ></div>
      <div class="drawn" style.height="{@drawn_percent.round()}%"></div>
    </div>
    <div class="slot"><span class="name">{isolated(line.name)}</span></div>
    <div class="slot">
      <span class="rate muted">"{line.harvest.plants.with_commas()} × {@drawn.to_fixed(1)}"</span>
    </div>
  </div>
}

fn per_plant(seeds: Int, line: Line) -> F64 { F64(seeds) / F64(line.harvest.plants) }

fn highest_draw(lines: [Line]) -> F64 {
  var highest = 0.0
  for line in lines { highest = max(highest, per_plant(seeds_drawn(line), line)) }
  highest
}
