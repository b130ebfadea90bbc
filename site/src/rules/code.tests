import ./samples { drawn_design, pagoda_design }

test "a code gives back its design" {
  for seed in 0..5000 {
    design = drawn_design(seed)
    expect code_of(design).design() == design
  }
}

test "a code that's cut short, added to or has one character changed holds nothing" {
  set_time_limit(2m)
  sound = code_of(each(pagoda_design(), drawn_design(1), drawn_design(2), drawn_design(3))).text
  for at in 0..sound.size {
    expect Code { text: sound[..at] }.design() is none
    for point in 1..=255 {
      (before, put) = (sound[..at], "{Char(u8(point))}")
      expect Code { text: "{before}{put}{sound[at..]}" }.design() is none
      changed = "{before}{put}{sound[at + 1..]}"
      expect changed == sound or Code { text: changed }.design() is none
    }
  }
}

test "any text can be tried as a code" (text: Text) { expect Code { text }.design() is none }

test "no place in a code gives away the footing, the height or the distance" {
  opening = pagoda_design()
  others = Footing.all.map(footing => opening.truth.on(footing))
    + [opening.truth.resized(28, 9), opening.truth.resized(25, 10)]
  own = code_of(opening).text
  for truth in others.filter(other => other != opening.truth) {
    other = code_of(Design { ..opening, truth }).text
    expect List.filled_by(15, i => own[i] == other[i]).count(is_same => is_same) <= 3
  }

  // Nor does the same landmark keep any letter when the air changes.
  codes =
    List.filled_by(500, seed => code_of(Design { ..drawn_design(seed), truth: opening.truth }))
  for at in 0..15 { expect Set.of(codes.map(code => code.text[at])).size == 32 }
}
