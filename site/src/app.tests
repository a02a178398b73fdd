import test_tabs { css, open_blank_tab, open_tab, wait }

with test_tabs

test "without a GPU, the page says what it needs" {
  tab = open_tab("/")
  expect tab.is_visible("This page needs WebGPU.")
}

test "the canyon country is drawn in the warm light of late afternoon" {
  set_time_limit(2m)
  tab = open_blank_tab()
  tab.add_gpu()
  tab.resize(320, 200)
  tab.visit("/")
  wait(80ms)
  ground = tab.color_at(css("canvas"), 160.0, 180.0)
  expect ground.r > 50 and ground.r > ground.b
}
