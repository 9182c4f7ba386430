// Proves that two conversations go on alike if they agree on what liveness says that they need.

part of liveness

// Whether the slot can be read from `at` on, in this routine or in those that it returns to.
pub spec fn Liveness.needs(self, program: Program, at: Int, calls: [Address], slot: Int) -> Bool {
  if @outlook(at).reads.has(slot) { return true }
  call = calls.last() else return false
  @outlook(at).keeps(slot)
    and @needs(program, program.resumes_at(call), calls[..calls.size - 1], slot)
}

// Whether two stacks have the same calls, as far back as they can be returned to from `at`.
pub spec fn Liveness.return_alike(
  self,
  program: Program,
  at: Int,
  a: [Address],
  b: [Address],
) -> Bool {
  if not @outlook(at).can_return() { return true }
  call = a.last() else return false
  b.last() == call
    and @return_alike(program, program.resumes_at(call), a[..a.size - 1], b[..b.size - 1])
}

pub spec fn Liveness.agree_from(self, program: Program, at: Int, a: State, b: State) -> Bool {
  a.at == b.at
    and a.fits(program)
    and b.fits(program)
    and @return_alike(program, at, a.calls, b.calls)
    and every slot in 0..program.variables.size {
      if @needs(program, at, a.calls, slot) { a.values[slot] == b.values[slot] }
    }
}

// Whether both have shown the same prompt, and differ only in what can't matter any more.
pub spec fn Liveness.wait_alike(self, program: Program, a: State, b: State) -> Bool {
  @agree_from(program, program.resumes_at(a.at), a, b)
}

pub spec fn Liveness.end_alike(self, program: Program, a: Ending, b: Ending) -> Bool {
  if a is :waiting(one) {
    b is :waiting(other) and @wait_alike(program, one, other)
  } else {
    a == b
  }
}

pub proof fn outcomes_agree(
  liveness: Liveness,
  program: Program,
  max_work: Int,
  a: State,
  b: State,
  work: Int,
  used: Int,
  screen: [u8],
) {
  require program.is_well_formed()
    and liveness.is_safe(program)
    and liveness.agree_from(program, a.at, a, b)
  decreases (max(max_work - work, 0), a.at)

  spec one = meaning.outcome(program, max_work, a, work, used, screen)
  spec other = meaning.outcome(program, max_work, b, work, used, screen)
  claim one.screen == other.screen and liveness.end_alike(program, one.ending, other.ending)

  steps_agree(liveness, program, a, b)
  cost = meaning.cost(program, a)
  if meaning.needless_break(program, a, used) is some(Break { room, next, .. }) {
    needs_follow(liveness, program, a.at, next, a.calls, b.calls)
    (next_a, next_b) = (State { ..a, at: next }, State { ..b, at: next })
    outcomes_agree(liveness, program, max_work, next_a, next_b, work, used + room, screen)
  } else if work + cost <= max_work
      and meaning.step(program, a) is :moved(next_a)
      and meaning.step(program, b) is :moved(next_b) {
    outcomes_agree(
      liveness,
      program,
      max_work,
      next_a,
      next_b,
      work + cost,
      used,
      screen + meaning.shown(program, a),
    )
  }
}

proof fn steps_agree(liveness: Liveness, program: Program, a: State, b: State) {
  require program.is_well_formed()
    and liveness.is_safe(program)
    and liveness.agree_from(program, a.at, a, b)

  claim meaning.shown(program, a) == meaning.shown(program, b)
  claim match meaning.step(program, a) {
    :moved(one) =>
      meaning.step(program, b) is :moved(other) and liveness.agree_from(program, one.at, one, other)
    :ended(one) =>
      meaning.step(program, b) is :ended(other) and liveness.end_alike(program, one, other)
  }

  meaning.step_fits(program, a)
  meaning.step_fits(program, b)
  reads_agree(liveness, program, a, b)
  match program.code[a.at] {
    :say(line, next) => {
      template.shows_the_same(line, a.values, b.values)
      needs_follow(liveness, program, a.at, next, a.calls, b.calls)
    }
    :compute(_, _, _, _, next) | :store(_, _, next) | :again(next) =>
      needs_follow(liveness, program, a.at, next, a.calls, b.calls)
    :branch(_, _, _, if_true, if_false) => {
      needs_follow(liveness, program, a.at, if_true, a.calls, b.calls)
      needs_follow(liveness, program, a.at, if_false, a.calls, b.calls)
    }
    :call(_, _) => needs_enter(liveness, program, a.at, a.calls, b.calls)
    :prompt(asked) => {
      replies.shows_the_same(asked, a.values, b.values, [])
      if asked.expects is :anything(next) {
        needs_follow(liveness, program, a.at, next, a.calls, b.calls)
      }
    }
    :leave => prove liveness.is_safe_at(program, a.at)
    :finish => {}
  }
}

pub proof fn answers_agree(liveness: Liveness, program: Program, a: State, b: State, reply: [u8]) {
  require program.is_well_formed()
    and liveness.is_safe(program)
    and liveness.wait_alike(program, a, b)
  require program.code[a.at] is :prompt(_)
  decreases a.at

  claim match meaning.answered(program, a, reply) {
    some(one) => meaning.answered(program, b, reply) is some(other)
      and liveness.agree_from(program, one.at, one, other)
    none => meaning.answered(program, b, reply) is none
      and meaning.shown(program, a) == meaning.shown(program, b)
  }

  if program.code[a.at] is :prompt(asked) and asked.expects is not :anything(_) {
    replies.shows_the_same(asked, a.values, b.values, reply)
    if asked.expects is :page(next_page, last_page) {
      code.page_has_its_menu(program, a.at)
      needs_follow(liveness, program, a.at, next_page, a.calls, b.calls)
      needs_follow(liveness, program, a.at, last_page, a.calls, b.calls)
      answers_agree(
        liveness,
        program,
        State { ..a, at: last_page },
        State { ..b, at: last_page },
        reply,
      )
    } else if meaning.answered(program, a, reply) is some(next) and asked.expects is not :more(_) {
      needs_follow(liveness, program, a.at, next.at, a.calls, b.calls)
    }
  }
}

proof fn reads_agree(liveness: Liveness, program: Program, a: State, b: State) {
  require liveness.is_safe(program)
    and program.is_well_formed()
    and liveness.agree_from(program, a.at, a, b)

  claim every slot: Int {
    if program.code[a.at].reads(slot) { a.values.get(slot) == b.values.get(slot) }
  }
}

// What's needed after an instruction was needed before it, unless the instruction writes it.
proof fn needs_follow(
  liveness: Liveness,
  program: Program,
  at: Int,
  next: Int,
  a: [Address],
  b: [Address],
) {
  require program.is_well_formed() and liveness.is_safe(program) and 0 <= at < program.code.size
  require program.code[at] is not :call(_, _)
    and any successor in program.code[at].successors() { successor == next }

  claim if liveness.return_alike(program, at, a, b) { liveness.return_alike(program, next, a, b) }
  claim every slot: Int {
    if liveness.needs(program, next, a, slot) and not program.code[at].writes(slot) {
      liveness.needs(program, at, a, slot)
    }
  }
}

// What's needed at the start of a routine was needed before the call.
proof fn needs_enter(
  liveness: Liveness,
  program: Program,
  at: Address,
  a: [Address],
  b: [Address],
) {
  require program.is_well_formed() and liveness.is_safe(program) and program.is_valid_at(at)

  claim if program.code[at] is :call(routine, _) {
    entry = program.routines[routine].entry
    (if liveness.return_alike(program, at, a, b) {
      liveness.return_alike(program, entry, a + [at], b + [at])
    })
      and every slot: Int {
        if liveness.needs(program, entry, a + [at], slot) { liveness.needs(program, at, a, slot) }
      }
  }

  prove liveness.is_safe_at(program, at)
  prove (a + [at])[..a.size] == a and (b + [at])[..b.size] == b
}

pub proof fn waiting_alike_is_symmetric(liveness: Liveness, program: Program, a: State, b: State) {
  require liveness.wait_alike(program, a, b)

  claim liveness.wait_alike(program, b, a)

  same_returns_same_needs(liveness, program, program.resumes_at(a.at), a.calls, b.calls, [])
}

pub proof fn waiting_alike_is_transitive(
  liveness: Liveness,
  program: Program,
  a: State,
  b: State,
  c: State,
) {
  require liveness.wait_alike(program, a, b) and liveness.wait_alike(program, b, c)

  claim liveness.wait_alike(program, a, c)

  same_returns_same_needs(liveness, program, program.resumes_at(a.at), a.calls, b.calls, c.calls)
}

proof fn same_returns_same_needs(
  liveness: Liveness,
  program: Program,
  at: Int,
  a: [Address],
  b: [Address],
  c: [Address],
) {
  require liveness.return_alike(program, at, a, b)

  claim liveness.return_alike(program, at, b, a)
  claim liveness.return_alike(program, at, a, c) == liveness.return_alike(program, at, b, c)
  claim every slot: Int {
    liveness.needs(program, at, a, slot) == liveness.needs(program, at, b, slot)
  }

  if liveness.outlook(at).can_return() and a.last() is some(call) {
    same_returns_same_needs(
      liveness,
      program,
      program.resumes_at(call),
      a[..a.size - 1],
      b[..b.size - 1],
      c[..max(c.size - 1, 0)],
    )
  }
}
