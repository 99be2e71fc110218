fn dye_leaving_at(step: Size) -> Dye {
  var parcels = List<Parcel>(), rng = random.new(1)
  Companion {}.release(step, edit parcels, edit rng)
  parcels[0].dye
}

test dye_leaving_at {
  0    => :amber
  599  => :amber
  600  => :rose
  1199 => :rose
  1200 => :violet
  1799 => :violet
  1800 => :jade
  2399 => :jade
  2400 => :amber
}
