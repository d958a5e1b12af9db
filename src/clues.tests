import ./testing/helpers { at }

fn plain(zone: Str) -> Suspect {
  Suspect {
    zone,
    is_sticking: false,
    width: 30,
    in_full_by: at(60),
    may_predate_log: false,
    is_disturbed: false,
  }
}

test "one clue isn't enough, and two are" {
  wide = Suspect { ..plain("a"), width: 40 }
  expect favorite([plain("b"), wide], 2m) is none
  expect favorite([plain("b"), Suspect { ..wide, is_disturbed: true }], 2m)
    == Score { zone: "a", clues: [:widest, :disturbed] }
}

test "two clues each is a tie, and two beat one" {
  a = Suspect { ..plain("a"), width: 40, is_disturbed: true }
  b = Suspect { ..plain("b"), is_sticking: true }
  expect favorite([a, b], 2m)?.zone == "a"
  expect favorite([a, Suspect { ..b, in_full_by: at(50) }], 2m) is none
}

test "a clue has to be won against every other suspect" {
  a = Suspect { ..plain("a"), is_sticking: true, width: 40, in_full_by: at(57), is_disturbed: true }
  c = plain("c")
  (rival, lost) = each(
    (Suspect { ..c, is_sticking: true }, Clue.sticking),
    (Suspect { ..c, width: 31 }, Clue.widest),
    (Suspect { ..c, in_full_by: at(59) }, Clue.first_in_full),
    (Suspect { ..c, is_disturbed: true }, Clue.disturbed),
  )

  expect favorite([plain("b"), a, rival], 2m)?.clues == Clue.all.filter(clue => clue != lost)
}

test "nobody is first in full if any suspect may have begun before its log" {
  first = Suspect { ..plain("a"), width: 40, in_full_by: at(0) }
  var suspects: List<Suspect> = [first, plain("b"), plain("c")]
  expect favorite(suspects, 2m)?.clues == [:widest, :first_in_full]
  suspects[each(0..3)].may_predate_log = true
  expect favorite(suspects, 2m) is none
}
