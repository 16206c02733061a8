part of acquisition

proof fn ends_in_event_after_anything(
  plan: Plan,
  earlier: [Frame],
  frames: [Frame],
  settings: Settings,
) {
  require plan.ends_in_event(frames, settings), not plan.is_disconnected(earlier)
  claim plan.ends_in_event(earlier + frames, settings)

  if plan.trigger is some(chosen) {
    spec first = earlier.map(frame => watched(chosen, frame))
    spec second = frames.map(frame => watched(chosen, frame))
    trigger.fires_after_anything(chosen, first, second, settings)
  }
}
