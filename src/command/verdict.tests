// Sound devices never break a rule, so these wipe a disk to see what the command then says.
import server/scenarios { run_command }
import /src/journal { Storage }
import /src/main { play_script, sound_verdict, with_tool }

// Makes the next starts of a device find an empty disk, whatever was saved on it.
fn blank_disk_for(starts: Size) {
  for _ in 0..starts { Storage.read.answer_next([]) }
}

test "a script's run that breaks a rule says which, and exits with 1" with scenarios {
  with_tool(() => {
    blank_disk_for(starts: 2)
    result = play_script("devices phone\nanswer phone right gato\nkill phone")
    expect result.exit_code == 1 and result.stderr == ""
    rule = "no saved answer is lost, and each reaches every device"
    expect result.stdout.ends_with(
      sound_verdict.replace("ok      {rule}", "BROKEN  {rule}: \"gato\" on phone")
    )
  })
}

test "a made-up run that breaks a rule exits with 1" with scenarios {
  with_tool(() => {
    blank_disk_for(starts: 5)
    result = run_command("simulate --devices 1 --crashes 100")
    expect result.exit_code == 1 and result.stdout.contains("BROKEN  no saved answer is lost")
  })
}
