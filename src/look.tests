test "a time that misses par doesn't read as par" {
  par = Routine.warm_up.par_ticks()
  expect result(:warm_up, par) == "0:24.0 ★★★"
  expect result(:warm_up, par + 19) == "0:24.1 ★★☆"
}
