// Where the card of the animal under the pointer goes. Everything here is in pixels.
import shading { Vec2, vec2 }
import widgets/floating { Placement, Side }
import ./camera { Camera }

pub const card_width: F32 = 168.0

// The most that a card takes up, with a margin. Its height comes from its lines and from `.note` in
// style.css, so magnifier.tests checks that it fits.
pub const card_space = vec2(card_width + 12, 120)

// What a card leaves clear around an animal.
const clearance: F32 = 18.0

// The card goes beside `anchor`, as `placement` says.
pub data Spot { anchor: Vec2, placement: Placement }

// The card goes above or below the whole animal, and waits at the window's edge if that swims out.
// `body` has the points of an animal that's more than a speck.
pub fn Spot.beside(animal: Vec2, body: [Vec2], lens: Camera, is_following: Bool) -> Spot {
  (head, middle) = (lens.keep_in_window(animal), lens.middle())
  half = if head.y > middle.y { Half.lower } else { :upper }
  var taken = Band.around(head.y)
  for point in body { taken.add(lens.keep_in_window(point).y) }

  // A followed animal is in the middle.
  is_near_followed = is_following and could_reach(middle, head, taken)
  if is_near_followed { taken.add(middle.y) }
  taken.give_up_tail(half, lens.window.y)

  placement = Placement {
    side: side_for(half, is_near_followed),
    align: if head.x > middle.x { :end } else { :start },
    gap: ((taken.bottom - taken.top) / 2).to_int_clamped(0, 10_000),
  }

  Spot { anchor: vec2(head.x, (taken.top + taken.bottom) / 2), placement }
}

// The half of the window that the animal's head is in.
type Half = upper | lower

// A card goes toward the middle, where there's most space, unless a followed animal is in its way.
// If it doesn't fit on this side, it goes to the other.
table side_for(half: Half, is_near_followed: Bool) -> Side {
  :upper | false => :bottom
  :lower | false => :top
  :upper | true  => :top
  :lower | true  => :bottom
}

// Whether a card above or below an animal could lie on this pixel.
fn could_reach(pixel: Vec2, head: Vec2, taken: Band) -> Bool {
  (head.x - pixel.x).abs() < card_space.x
    and taken.top - card_space.y < pixel.y < taken.bottom + card_space.y
}

// The rows that a card keeps off.
data Band { top: F32, bottom: F32 }

fn Band.around(y: F32) -> Band { Band { top: y - clearance, bottom: y + clearance } }

fn Band.add(edit self, y: F32) {
  (@top, @bottom) = (min(@top, y - clearance), max(@bottom, y + clearance))
}

// If a hagfish leaves no space on either side, the card lies on its tail and not on its head.
fn Band.give_up_tail(edit self, head: Half, window_height: F32) {
  (highest, lowest) = (card_space.y, window_height - card_space.y)
  if @top < highest and @bottom > lowest {
    match head {
      :lower => @top = highest
      :upper => @bottom = lowest
    }
  }
}
