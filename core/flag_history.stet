// What each of a flag's guards takes its state to be, without a visit to each at every write.
//
// Guards on one flag may disagree, since each starts from its own declaration and sees only the
// later writes. They're numbered in order, so those that saw a write are the ones below some
// number.

pub type FlagState =
  // It hasn't been cleared since its last set.
  | set
  // It has, and may be set until all of its bytes are durable. A fence can't afford to look for the
  // flags that it settles, so they stay in this state until a store finds them durable.
  | clearing
  // It has been durable since it was cleared.
  | clear

pub type FlagEvent = set | clear | found_durable

pub spec fn FlagState.after(self, event: FlagEvent) -> FlagState {
  match event {
    :set => :set
    :clear => if self == :set { :clearing } else { self }
    :found_durable => if self == :clearing { :clear } else { self }
  }
}

// Each field is how many guards had been declared at some event, or 0 if there hasn't been one.
pub data FlagHistory {
  last_set: Size = 0,
  // The rest count only what has happened since that set.
  last_clear: Size = 0,
  last_found_durable: Size = 0,
  last_durable_clear: Size = 0,
}

pub spec fn FlagHistory.is_within(self, declared: Int) -> Bool {
  @last_set <= declared
    and @last_durable_clear <= @last_clear <= declared
    and @last_found_durable <= declared
}

// `was_set` is what the guard declared.
pub fn FlagHistory.state(self, number: Int, was_set: Bool) -> FlagState {
  if was_set or number < @last_set {
    if number >= @last_clear { return :set }
    if number < @last_durable_clear { :clear } else { :clearing }
  } else if number < @last_found_durable {
    :clear
  } else {
    :clearing
  }
}

pub fn FlagHistory.record(edit self, event: FlagEvent, declared: Size) {
  proved require @is_within(declared)
  claim @is_within(declared)
  claim every number in 0..declared {
    every was_set: Bool {
      @state(number, was_set) == (old self).state(number, was_set).after(event)
    }
  }

  match event {
    :set => self = FlagHistory { last_set: declared }
    :clear => @last_clear = declared
    :found_durable => {
      @last_found_durable = declared
      @last_durable_clear = @last_clear
    }
  }
}
