test "a probe passes with a 2xx status, and fails with any other" {
  for status in 100..600 {
    expect judge(web.reply(u16(status))) == if status is 200..=299 { :passed } else { :failed }
  }
}
