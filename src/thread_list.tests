import ./samples { message }

test "threads show their gaps, guesses and splits" {
  mails = [
    message(1, "ann", [], "", "Timer"),
    message(3, "bob", [1, 2], "", "Re: Timer"),
    message(4, "cy", [3], "", "Jitter"),
    Mail { ..message(5, "", [], "", "Re: Timer"), id: none, sent: none },
  ]
  expect lines_of(threads.build(mails)).join("\n") == """

    Timer
      M1  2026-03-01  ann  <1>
        M4  undated  an unknown sender  (no id)  re M1, going by its subject
        missing <2>  re M1
          M2  2026-03-01  bob  <3>  re <2>

    Jitter (split from M2)
      M3  2026-03-01  cy  <4>  re M2
    """
}
