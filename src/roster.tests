import ./samples { after_gun, seen, spouses }

test "a reading counts for whoever wears its chip's bib, and a stray chip's for nobody" {
  (anns, bos) = (seen("c1", "10k", 50m), seen("c2", "10k", 55m))
  shares = spouses().share_out([bos, seen("stray", "10k", 51m), anns])
  expect shares == Map.of_pairs([(1, [anns]), (2, [bos])])
}

test "a chip counts from the moment that it's fitted, and not at the moment that it's taken off" {
  var roster = spouses()
  roster.fittings["c1"] = Fitting { bib: 101, since: after_gun(1h), until: after_gun(2h) }
  owners = [1h - 1us, 1h, 2h - 1us, 2h].map(elapsed => roster.owner(seen("c1", "10k", elapsed)))
  expect owners == [none, some(1), some(1), none]
}
