// Why a crew's status stays true, though it only looks at the fire now and then.

part of crew

// The same as `is_truthful`, except that a working crew's cell may have caught unnoticed.
pub spec fn is_truthful_so_far(crew: Crew, ground: Ground) -> Bool {
  CrewStatus { phase, cell, since } = crew.status
  if phase != :working { return is_truthful(crew, ground) }
  has_left_a_break(crew, ground)
    and since <= ground.now
    and (lit_at(ground, cell) is not some(lit) or lit > since or was_out_by(ground, cell, since))
}

// A working crew that has just begun its cell, or had a fire started under it, can look at once.
spec fn is_ready_to_look(crew: Crew, ground: Ground) -> Bool {
  CrewStatus { phase, cell, since } = crew.status
  is_truthful_so_far(crew, ground)
    or (phase == :working
      and has_left_a_break(crew, ground)
      and since <= ground.now
      and (since == ground.now or state_of(ground, cell) == :burning))
}
