// In a script, L is a low sample, a dot is a normal one and C is a cleaning. The result is the
// script with a ! in place of each sample that raised a request.
fn play(sustained: Int, window: Int, script: Str) -> Text {
  var trip = Trip.new(sustained, window), out = ""
  for step in script.chars {
    if step == 'C' {
      trip.forget_low_run()
      out.push('C')
      continue
    }

    out.push(match trip.judge(if step == 'L' { 30.0 } else { 40.0 }, limit: 36.0) {
      :normal => '.'
      :low => 'L'
      :request => '!'
    })
  }

  out
}

test play {
  // The run has to be unbroken, and as long as the sustained count.
  3, 4, "LL.LL.LLL"    => "LL.LL.LL!"
  3, 4, "LLCLLL"       => "LLCLL!"
  1, 4, ".L"           => ".!"

  // A whole window lies between two requests, whatever happens in it.
  2, 4, "LLLLLLLLLLLL" => "L!LLLL!LLLL!"
  2, 4, "LL.LLLL"      => "L!.LLL!"
  2, 4, "LLCLLLLL"     => "L!CLLLL!"
  2, 0, "LLLL"         => "L!!!"

  // A decline that's over when the window ends isn't reported late.
  2, 4, "LLLLLL.L"     => "L!LLLL.L"
}

test "the largest counts don't overflow" {
  expect play(1, Int.max_value(), "LLL") == "!LL"
  expect play(Int.max_value(), 0, "LLL") == "LLL"
}
