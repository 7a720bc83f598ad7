// Acts out a run that someone wrote by hand, as learner.stet does one that it makes up.
import /src/report
import /src/script { Script }
import ./world { World }

// The world needs a device for each of the script's names.
pub fn run(edit simulated: World, written: Script) {
  for step in written.steps {
    match step {
      :answer(id, grade, card) => simulated.answer(id, card, grade)
      :wait(pause) => simulated.wait_until(simulated.now + pause)
      :set_online(id, is_online) => simulated.set_online(id, is_online)
      :set_clock(id, error) => simulated.set_clock(id, error)
      :crash(id, crash) => simulated.crash(id, crash)
      :crash_while_saving(id, crash) => simulated.plan_crash(id, crash)
      :restart(id) => simulated.restart(id)
      :show => report.print_due_dates(written.names, simulated.now, simulated.inspect())
      :history(id, card) => report.print_history(written.names, simulated, id, card)
    }
  }
}
