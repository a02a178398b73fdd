test "the light never jumps, even as the sun gives way to the moon" {
  for tenth in 0..2300 {
    (before, after) = (Sky.at(F64(tenth) / 10.0), Sky.at(F64(tenth + 1) / 10.0))
    expect (after.toward * after.beam.r - before.toward * before.beam.r).length() < 0.05
    expect after.glow.b > 0.1
  }
}
