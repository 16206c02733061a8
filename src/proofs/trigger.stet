part of trigger

// An event is still one, whatever came before its rest.
pub proof fn fires_after_anything(
  trigger: Trigger,
  earlier: [Sample],
  samples: [Sample],
  settings: Settings,
) {
  require trigger.fires(samples, settings)
  claim trigger.fires(earlier + samples, settings)

  spec all = earlier + samples

  prove every first in 0..samples.size {
    every last in 0..samples.size {
      if trigger.ends_pulse(samples, first, last) {
        trigger.ends_pulse(all, earlier.size + first, earlier.size + last)
      }
    }
  }
}
