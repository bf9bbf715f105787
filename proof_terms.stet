// Terms for the claims in chairs.stet and the laws in proved.stet. No program can call them.

part of chairs

// Whether a state names only options that exist, and agrees with the round's choice.
spec fn State.fits(self, settings: Settings, chosen: Size?) -> Bool {
  match self {
    :exploring => true
    :seeking(search) => {
      (every option in search.ranking { option < settings.options })
        and (if search.trial is some(trial) { trial.option < settings.options })
        and (chosen is none or chosen == search.trial?.option)
    }
    :settled(seat) => seat.fits(settings) and (chosen is none or chosen == seat.in_use())
  }
}

// The rewards that an option remembers, with the latest last.
pub spec fn Agent.remembered_rewards(self, option: Size) -> [F64] {
  if option < @tallies.size { @tallies[option].rewards } else { [] }
}

// How many rounds have ended since an option last paid, if there's a stale age.
pub spec fn Agent.rounds_since_paid(self, option: Size) -> Int {
  if option < @tallies.size { @now - 1 - @tallies[option].paid_at() } else { 0 }
}

// The rounds spent exploring so far.
pub spec fn Agent.rounds_explored(self) -> Int { @census.rounds }

// How many rounds an option that's on trial has been free, or 0 for any other option.
pub spec fn Agent.free_rounds_on(self, option: Size) -> Int {
  trial = match @state {
    :exploring => none
    :seeking(search) => search.trial
    :settled(seat) => if seat.activity is :checking(check) { check } else { none }
  }

  if trial is some(tried) and tried.option == option { tried.free_rounds } else { 0 }
}

// The option that the agent holds, and where it stands with its checks.
internal spec fn Agent.seat(self) -> Seat? {
  if @state is :settled(seat) { seat } else { none }
}

// The spell on the held option. For an agent that isn't there, it's one that has yet to begin, with
// nothing drawn or requested.
internal spec fn Agent.stay(self) -> Stay {
  if @seat()?.activity is some(:staying(stay)) { stay } else { Stay {} }
}

// The option of a request whose check hasn't started.
pub spec fn Agent.requested_option(self) -> Size? {
  if @stay().next_check is :requested(option, _) { option } else { none }
}
