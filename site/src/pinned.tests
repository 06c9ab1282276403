// A seed keeps its picture from one version to the next. If these fail, every link that someone has
// kept shows something else, so take new fingerprints only when that's meant.
import ./ink { Dash }
import ./picture { Picture }
import ./stroke { Stroke }

// A seed, and the fingerprints of its paint and its ink. Seeds 30 to 53 have every mix of every
// dream, and the rest have numbers of other lengths on the shirt.
const pins: List<(u32, u32, u32)> = [
  (0, 0x21bf8754, 0x92ca1862),
  (30, 0xf1741e0d, 0x3be1a494),
  (31, 0xae7cdc89, 0x5912198b),
  (32, 0x01bbbd29, 0x371707c3),
  (33, 0x00fcfae0, 0xdf99bf43),
  (34, 0xab76ad18, 0xebfe0d81),
  (35, 0xc2cc740f, 0x44c9d6fb),
  (36, 0xdb86dd86, 0xf86bae2c),
  (37, 0x0b842718, 0x71cff9d5),
  (38, 0xef60bac8, 0x10a1c754),
  (39, 0x84d74110, 0x4c94c9bb),
  (40, 0x6f4b1a67, 0x0d676fec),
  (41, 0x3c821550, 0x668d7411),
  (42, 0xfb26610b, 0xcbb98d82),
  (43, 0x98bde64d, 0x1506660b),
  (44, 0x92bbbee7, 0xfc19f25d),
  (45, 0xa2eff755, 0xbbd1d1ee),
  (46, 0x83312061, 0xc03e8e7e),
  (47, 0x2fd5eeff, 0x4be93a5e),
  (48, 0xeedd9bea, 0x7192e513),
  (49, 0xe1289652, 0x240e54f3),
  (50, 0x579f1839, 0xd70b27ed),
  (51, 0x13619c17, 0xd4e4a8d5),
  (52, 0x27ae387d, 0xcf7ab18b),
  (53, 0xda599133, 0xea648962),
  (1230, 0x4dcb674a, 0x34f9eba8),
  (4566, 0x573e5951, 0x8890da57),
  (7998, 0xe5ad0e9d, 0x56d6ae4a),
  (8985, 0x32c17b4e, 0x09a36ab4),
  (8986, 0x4e1e8366, 0xab978cac),
  (8987, 0x6f90c52a, 0x166014cb),
  (10_014, 0x52f6f2e2, 0x3ac3f705),
  (4_294_967_286, 0x56faa09e, 0xfa527c9e),
  (4_294_967_295, 0xa71fe442, 0x8926ab65),
]

fn fingerprint(words: [u32]) -> u32 {
  var hash: u32 = 0
  for word in words { hash = (hash.rotate_left(5) ^ word) *% 16_777_619 }
  hash
}

// Each stroke in order, and how many of them each hope has.
fn paint_print(picture: Picture) -> u32 {
  var words = picture.plan.spoonfuls.map(count => u32(count))
  for stroke in picture.strokes {
    Stroke { at, reach, radius, color, bend, grain, part } = stroke
    for number in [at.x, at.y, reach.x, reach.y, radius, color.r, color.g, color.b, bend, grain] {
      words.push(number.bits())
    }

    words.push(u32(Int(part)))
  }

  fingerprint(words)
}

// Each dash in order, and the millisecond in which it's due.
fn ink_print(picture: Picture) -> u32 {
  var words = List<u32>()
  for dash in picture.ink {
    Dash { from, to, radius, due } = dash
    words.extend([from.x, from.y, to.x, to.y, radius].map(number => number.bits()) + [u32(due)])
  }

  fingerprint(words)
}

test "a pinned seed keeps its paint and its ink, to the bit, in order and on time" {
  set_time_limit(3m)
  (seed, paint, ink) = each(pins)
  picture = Picture(seed)
  expect (paint_print(picture), ink_print(picture)) == (paint, ink)
}
