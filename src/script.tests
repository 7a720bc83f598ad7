test "each kind of step is read, and comments and blank lines are skipped" {
  script = parse("""
    # Two devices.
    devices phone laptop

    answer laptop wrong buenos   días
      wait 1d12h
    offline phone
    online phone
    clock phone -3h
    clock laptop +2d
    kill phone
    kill laptop while saving
    cut-power laptop
    cut-power phone while saving
    restart laptop
    show
    history laptop buenos   días
    """)

  expect script.names == ["phone", "laptop"]
  expect script.steps == [
    :answer(1, :wrong, "buenos días"),
    :wait(36h),
    :set_online(0, false),
    :set_online(0, true),
    :set_clock(0, -3h),
    :set_clock(1, 48h),
    :crash(0, :kill),
    :crash_while_saving(1, :kill),
    :crash(1, :power_cut),
    :crash_while_saving(0, :power_cut),
    :restart(1),
    :show,
    :history(1, "buenos días"),
  ]
}

fn mistake_in(text: Str) -> (Int, Problem)? {
  _ = parse(text) catch invalid { return (invalid.line_number, invalid.problem) }
  none
}

test mistake_in {
  ""                               => (1, :no_devices)
  "\ndevices"                      => (2, :no_devices)
  "show\ndevices a"                => (1, :no_devices)
  "devices a a"                    => (1, :repeated_device)
  "devices a\nkill b"              => (2, :unknown_device)
  "devices a\nkill a now"          => (2, :unknown_step)
  "devices a\ndevices b"           => (2, :unknown_step)
  "devices a\nanswer a right"      => (2, :bad_answer)
  "devices a\nanswer a gato right" => (2, :bad_answer)
  "devices a\nhistory"             => (2, :bad_history)
  "devices a\nhistory a"           => (2, :bad_history)
  "devices a\nhistory b gato"      => (2, :unknown_device)
  "devices a\nwait -1s"            => (2, :bad_wait)
  "devices a\nwait soon"           => (2, :bad_wait)
  "devices a\nclock a -101y"       => (2, :bad_clock)
  "devices a\nwait 100y\nwait 1s"  => (3, :too_long)
  "devices a\r\nwait 100y\r\n"     => none
}
