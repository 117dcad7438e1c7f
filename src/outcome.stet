// How each stage of a run ended.
part of kahn

pub type Outcome<Role: Equal + Shown + Owned, R: Copy + Owned> {
  // The size that each channel had at the end.
  pub readonly sizes: Sizes,
  pub readonly room_added: RoomAdded,
  roles: List<Role>,
  endings: List<Ending<R>>,
}

type Ending<R: Owned> = returned(R) | stopped(Stopped)

// Returns what a stage's work returned, or fails with the reason that it didn't finish.
pub fn Outcome.result(self, role: Role) -> R fails Stopped {
  match @endings[@roles.find(role) else panic("the network has no such stage")] {
    :returned(value) => value
    :stopped(why) => fail why
  }
}

// A stage's own failure is an `effect` if trouble had already stopped the stage.
type Blame = cause | effect

// Carries results from the stages' threads to the one that started the run.
port Endings<R: Copy, E: Copy> {
  record(stage: Size, take ending: Ending<R>)
  record_failure(stage: Size, blame: Blame, take failure: E)
  first_failure(blame: Blame) readonly -> E?
  take_all() -> List<Ending<R>>
}

locked type EndingList<R: Copy + Owned, E: Copy + Owned> {
  endings: List<Ending<R>?>,
  first_failures: Map<Blame, (Size, E)> = Map(),
}

EndingList<R, E> is Endings<R, E> {
  fn record(edit self, stage: Size, take ending: Ending<R>) { @endings[stage] = ending }

  // "First" goes by the stages' numbers, since which one failed soonest depends on timing.
  fn record_failure(edit self, stage: Size, blame: Blame, take failure: E) {
    if @first_failures.get(blame) is some((earlier, _)) and earlier < stage { return }
    @first_failures[blame] = (stage, failure)
  }

  fn first_failure(self, blame: Blame) -> E? { (try @first_failures.get(blame)).1 }

  fn take_all(edit self) -> List<Ending<R>> {
    List.filled_by(
      @endings.size,
      stage => @endings[stage].take() else panic("every stage has ended"),
    )
  }
}
