import ./samples { drawn_design }

// This stands in for the router.
fn read_address(address: Str) -> Bench? {
  pairs = address[1..].split('&').list().map(pair => pair.cut('='))
  bench_at(name => pairs.first_where(pair => pair.0 == name).map(pair => "{pair.1 else ""}"))
}

const opening_address =
  "?workshop=20_5&tower=pagoda&footing=elephant&height=25&km=4.5&eye=2&site=4&pole=in"

test "the opening scene has an address that can be read, and a bare one too" {
  expect "{opening.address()}" == opening_address
  expect read_address(each(opening_address, "{opening_address}&from=mail", "?workshop")) == opening
}

test "an address gives back every setting" (
  seed: u16,
  eye: Eye,
  pole_site: Distance,
  is_pole_out: Bool,
) {
  bench = Bench { design: drawn_design(seed), eye, pole_site, is_pole_out }
  expect read_address("{bench.address()}") == bench
}

test "an address with a setting that the workshop couldn't make is refused, and not rounded" {
  (sound, bad) = each(
    ("height=25", "height=41"),
    ("height=25", "height=9"),
    ("height=25", "height=25.5"),
    ("km=4.5", "km=6.5"),
    ("km=4.5", "km=4.4"),
    ("km=4.5", "km=1e999"),
    ("km=4.5", "km=NaN"),
    ("eye=2", "eye=17"),
    ("site=4", "site=2.5"),
    ("pole=in", "pole=up"),
    ("pagoda", "camel"),
    ("elephant", "camel"),
    ("20_5", ""),
    ("20_5", "27_5"),
    ("20_5", "20_8.5"),
    ("20_5", "20_5_1"),
    ("20_5", "20_5_7_10"),
    ("20_5", "20_5_1_5.5"),
    ("20_5", "20_5_0_10_0_10_0_10"),
  )

  expect read_address(opening_address.replace(sound, bad)) is none
}

test "an address that's cut short is refused" {
  for end in "?workshop=2".size..opening_address.size {
    expect read_address(opening_address[..end]) is none
  }
}
