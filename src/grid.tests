// Hops for tests to draw. Their ends are on a small grid and a few channels, so that shared sites
// and overlaps are common. Some powers are so low that their receivers stay clear.

pub type Step = Int where 0 <= it <= 3
pub type Model = Int where 0 <= it <= 11
pub data GridEnd { north: Step, east: Step, model: Model, channel: Step, loudness: Step }
pub data GridHop { a: GridEnd, b: GridEnd, noise_figure: Step, is_one_way: Bool, is_renamed: Bool }

pub fn GridHop.row(self, id: Str, is_swapped: Bool = false) -> Text {
  a = @a.cells("Low", 50, sends: true)
  b = @b.cells(if @is_renamed { "Top" } else { "High" }, 80, sends: not @is_one_way)
  "{id},28,{@noise_figure},{if is_swapped { "{b},{a}" } else { "{a},{b}" }}"
}

// Such hops differ only in their places, channels and usable models, so that ties are common too.
pub fn GridHop.uniform(self) -> GridHop {
  GridHop {
    a: @a.uniform(),
    b: @b.uniform(),
    noise_figure: 3,
    is_one_way: false,
    is_renamed: false,
  }
}

fn GridEnd.uniform(self) -> GridEnd { GridEnd { ..self, model: @model % 2, loudness: 2 } }

fn GridEnd.cells(self, site: Str, height_m: Int, sends: Bool) -> Text {
  model = if @model == 11 { "missing" } else if @model % 2 == 0 { "dish" } else { "horn" }
  transmitter = if sends { "{7000 + 14 * @channel},{20 * @loudness - 10}" } else { "," }
  "{site},50.{@north},8.{@east},{height_m},{model},{transmitter}"
}
