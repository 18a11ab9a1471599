// What a killed browser had lost comes back a moment after the page opens. If another tab puts it
// back, it looks just like that tab's own patch, so a new tab waits before it blames one.

pub var may_be_under_way = true

task wait_for_signs_of_life {
  await Window.wait_for(["pointerdown", "keydown", "click"])
  @may_be_under_way = false
}

task wait_for_recovery {
  await sleep(5s)
  @may_be_under_way = false
}
